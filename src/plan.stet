// Decides which repairs are ready. They're taken in order, and each is ready if it can be supplied
// along with the earlier ones that are. Those may be given other parts to make room for it.
import ./audit { is_ready }
import ./catalog { Catalog, Misfit }
import ./chassis { Assembly }
import ./effort { Effort, GaveUp }
import ./job { Repair, Wanted }
import ./ledger { Basket, Ledger, units_in }
import ./routes { Routes }
import ./stock { Stock }
import ./supply { Demand, Fit, Outcome, Shortage }
import ./thrift

pub type Obstacle =
  | unknown_swap(Assembly)
  | misfit(Wanted, Misfit)
  | out_of_stock(Demand)                        // even if nothing else were wanted
  | too_few_for_all(List<Demand>)               // though there's enough for any one of them
  | promised(List<Demand>, rivals: List<Size>)  // though there'd be enough without those repairs

pub type Verdict = ready(List<Fit>) | blocked(List<Obstacle>) | undecided

// Each list, like the ledger's baskets, has one entry for each repair.
pub data Plan { verdicts: List<Verdict>, routes: List<Routes>, ledger: Ledger }

pub fn Plan.ready_count(self) -> Int { @verdicts.count(verdict => verdict is :ready(_)) }

type Planner { catalog: read Catalog, stock: read Stock, demands: List<List<Demand>>, plan: Plan }

// A repair is left undecided if it takes more than `max_steps`.
pub fn make_plan(repairs: [Repair], catalog: Catalog, stock: Stock, max_steps: Size) -> Plan {
  // Rules 1 to 3 of NOTES.md, which `audit.passes` checks on every call.
  claim result.verdicts.size == repairs.size and result.ledger.baskets.size == repairs.size
  claim every at, verdict in result.verdicts {
    if verdict is :ready(fits) {
      is_ready(repairs[at], fits, result.ledger.baskets[at], catalog, stock)
    }
  }

  // Rule 4: all the shopping lists together take no more than there is.
  claim every sku, item in stock.items {
    result.ledger.baskets.sum(basket => units_in(basket, sku)) <= item.in_stock
  }

  var planner = Planner {
    catalog,
    stock,
    demands: List.filled(repairs.size, []),
    plan: Plan {
      verdicts: List.filled(repairs.size, :undecided),
      routes: List.filled(repairs.size, Map()),
      ledger: Ledger.new(stock, repairs.size),
    },
  }

  for at, repair in repairs {
    var effort = Effort.new(max_steps)
    planner.decide(at, repair, edit effort) catch GaveUp(_) {
      planner.plan.verdicts[at] = :undecided
    }
  }

  // This comes last, so that no saving takes stock that another repair needs.
  for at in 0..repairs.size { planner.economize(at) }

  plan = take planner.plan
  for at, verdict in plan.verdicts {
    if verdict is :ready(fits)
        and not audit.passes(repairs[at], fits, plan.ledger.baskets[at], catalog, stock) {
      panic("the search proposed a set that isn't complete")
    }
  }

  plan
}

fn Planner.decide(edit self, at: Size, repair: Repair, edit effort: Effort) {
  var obstacles = @trace(at, repair, edit effort)
  if obstacles.is_empty() and @try_to_supply([at], edit effort) is none { return }

  for demand in @demands[at] {
    if @search([demand], @plan.ledger.in_stock, edit effort) is :short(_) {
      obstacles.push(:out_of_stock(demand))
    }
  }

  if obstacles.is_empty() {
    obstacles.push(match @search(@demands[at], @plan.ledger.in_stock, edit effort) {
      :short(shortage) => :too_few_for_all(shortage.demands)
      :found(_) => @make_room(at, edit effort) else return
    })
  }

  @plan.verdicts[at] = :blocked(obstacles)
}

// Records a repair's demands and their routes, and returns what the catalog can't place.
fn Planner.trace(edit self, at: Size, repair: Repair, edit effort: Effort) -> List<Obstacle> {
  // After a misspelled swap, the wrong chassis number would be used for that assembly.
  unknown = repair.swapped.keys().filter(assembly => not @catalog.assemblies.has(assembly))
  if not unknown.is_empty() {
    return unknown.map(assembly => Obstacle.unknown_swap(assembly))
  }

  vehicle = repair.vehicle()
  var obstacles = List<Obstacle>()
  for wanted in repair.parts {
    need = @catalog.wanted_need(vehicle, wanted) catch misfit {
      obstacles.push(:misfit(wanted, misfit))
      continue
    }

    @demands[at].push(Demand { repair: at, need, count: wanted.quantity })
  }

  needs = @demands[at].map(demand => demand.need)
  @plan.routes[at] = routes.trace_needs(@catalog, vehicle, needs, edit effort)
  obstacles
}

fn Planner.search(self, demands: [Demand], open: Basket, edit effort: Effort) -> Outcome {
  supply.find_supplies(demands, @plan.routes, @stock, open, edit effort)
}

// Makes all of these repairs ready, from the free stock and their own. If that can't be done, it
// changes nothing and says why.
fn Planner.try_to_supply(edit self, group: [Size], edit effort: Effort) -> Shortage? {
  demands = group.flat_map(at => @demands[at])
  match take @search(demands, @plan.ledger.open_to(group), edit effort) {
    :short(shortage) => shortage
    :found(supplies) => {
      for at in group { @plan.ledger.release(at) }
      for at, found in supplies {
        @plan.ledger.promise(at, found.basket)
        @plan.verdicts[at] = :ready(found.fits)
      }

      none
    }
  }
}

// Plans this repair afresh with those that hold what it lacks, then with those that hold what they
// all lack, and so on. When nobody else holds any of that, no other plan could help.
fn Planner.make_room(edit self, at: Size, edit effort: Effort) -> Obstacle? {
  var group: List<Size> = [at]
  loop {
    shortage = try @try_to_supply(group, edit effort)
    var holders = List<Size>()
    for other, basket in @plan.ledger.baskets {
      if shortage.skus.any(sku => basket.has(sku)) and not group.has(other) { holders.push(other) }
    }

    if holders.is_empty() {
      var rivals = shortage.demands.map(demand => demand.repair).filter(other => other != at)
      rivals.dedup()
      return :promised(shortage.demands.filter(demand => demand.repair == at), rivals)
    }

    group = (group + holders).sorted()
  }
}

fn Planner.economize(edit self, at: Size) {
  :ready(fits) = @plan.verdicts[at] else return
  open = @plan.ledger.open_to([at])
  @plan.ledger.promise(at, thrift.cheaper_basket(fits, @plan.ledger.baskets[at], open, @stock))
}
