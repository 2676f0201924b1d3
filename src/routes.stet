// Follows chains of replacements, to find each part that can meet a need.
import ./catalog { Catalog, Need, Step }
import ./chassis { Vehicle }
import ./effort { Effort }
import ./parts { PartNumber }

// A chain of replacements that ends at `part`. It has no steps if that's the needed part itself.
// `companions` adds up what all the steps ask for, for one piece. Routes share their steps.
pub data Route {
  part: PartNumber,
  steps: List<Frozen<Step>> = [],
  companions: Map<Need, Int> = Map(),
}

// The routes for each need of a repair, including its companions' needs.
pub type Routes = Map<Need, List<Route>>

fn Route.then(self, step: Step, catalog: Catalog, need: Need) -> Route {
  var companions = copy @companions
  for pieces in step.replacement.companions {
    companions.get_or_insert(catalog.companion_need(need, pieces.part), 0) += pieces.quantity
  }

  Route { part: step.to, steps: @steps + [Frozen.of(step)], companions }
}

fn Route.needs_no_more_than(self, other: Route) -> Bool {
  @companions.all((need, count) => other.companions.get(need) is some(theirs) and count <= theirs)
}

// Returns the routes for one need: first those with the fewest companion pieces, and among them
// the shortest. A route is left out if another reaches the same part with only some of its
// companions, which also ends every loop in the catalog.
pub fn routes_for(
  catalog: Catalog,
  vehicle: Vehicle,
  need: Need,
  edit effort: Effort,
) -> List<Route> {
  chassis = vehicle.chassis_for(need.assembly)
  var best_by_part = Map<PartNumber, List<Route>>(), waiting = Deque<Route>()
  waiting.push_back(Route { part: need.part })
  while waiting.pop_front() is some(route) {
    edit best = best_by_part.get_or_insert(route.part, [])
    effort.spend(1 + best.size + route.steps.size)
    if best.any(other => other.needs_no_more_than(route)) { continue }

    for step in catalog.steps_from(route.part, chassis) {
      waiting.push_back(route.then(step, catalog, need))
    }

    best.retain(other => not route.needs_no_more_than(other))
    best.push(route)
  }

  var routes = List<Route>()
  for _, best in best_by_part { routes.extend(best) }
  routes.sort_by(route => (route.companions.values().sum(), route.steps.size))
  routes
}

// Returns the routes for these needs, for their companions, for those companions' own, and so on.
pub fn trace_needs(
  catalog: Catalog,
  vehicle: Vehicle,
  needs: [Need],
  edit effort: Effort,
) -> Routes {
  var traced: Routes = Map(), waiting = copy needs
  while waiting.pop() is some(need) {
    if traced.has(need) { continue }
    routes = routes_for(catalog, vehicle, need, edit effort)
    for route in routes { waiting.extend(route.companions.keys()) }
    traced[need] = routes
  }

  traced
}
