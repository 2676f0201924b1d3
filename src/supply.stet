// Finds complete sets of parts for some repairs at once, by putting their routes and the stock to
// the solver.
import ./catalog { Need, Step }
import ./effort { Effort }
import ./ledger { Basket, units_in }
import ./parts { PartNumber }
import ./routes { Route, Routes }
import ./solver { BinId, Choice, Problem, TaskId, Way }
import ./stock { Sku, Stock }

// So many of a need, for the repair at this place in the job.
pub data Demand { repair: Size, need: Need, count: Int }

// `count` of a need are met by `part`, to which `steps` lead. The fits for its companions follow
// it, at the next `depth`.
pub data Fit { need: Need, count: Int, part: PartNumber, steps: List<Step>, depth: Size }

// What to fit in one repair, and what to buy for it. A kit is never split between repairs.
pub data Supply { fits: List<Fit> = [], basket: Basket = Map() }

// These demands can't all be met, for want of these items.
pub data Shortage { demands: List<Demand>, skus: List<Sku> }

pub type Outcome = found(Map<Size, Supply>) | short(Shortage)

type Task = meet(repair: Size, need: Need) | obtain(repair: Size, part: PartNumber)
type Bin = shelf(Sku) | tray(repair: Size, part: PartNumber)

// Gives numbers to values, in the order that they're first seen.
type Numbering<T: Key + Copy> { values: List<T> = [], ids: Map<T, Size> = Map() }

fn Numbering.id_of(edit self, value: T) -> Size {
  from value

  if @ids.get(value) is some(id) { return id }
  @ids[value] = @values.size
  @values.push(value)
  @values.size - 1
}

// Translates between the workshop's terms and the solver's numbers.
type Translator {
  routes: [Routes],
  stock: read Stock,
  tasks: Numbering<Task> = Numbering {},
  bins: Numbering<Bin> = Numbering {},
}

// Meets all of the demands from the `open` units, if that can be done. `routes` has each repair's.
pub fn find_supplies(
  demands: [Demand],
  routes: [Routes],
  stock: Stock,
  open: Basket,
  edit effort: Effort,
) -> Outcome {
  if shortage_by_count(demands, routes, stock, open) is some(shortage) { return :short(shortage) }

  var translator = Translator { routes, stock }
  problem = translator.problem_for(demands, open)
  match solver.solve(problem, edit effort) {
    :solved(choices) => :found(translator.supplies_from(choices))
    :impossible(goals, bins) => :short(Shortage {
      demands: goals.map(goal => demands[goal]),
      skus: bins.filter_map(bin => translator.sku_on(bin)),
    })
  }
}

// A demand takes at least `units` from among `skus`, whichever routes it follows.
data Draw { demand: Demand, skus: Set<Sku>, units: Int }

fn least_draw(demand: Demand, routes: [Routes], stock: Stock) -> Draw {
  parts = Set.of(routes_of(routes, demand.repair, demand.need).map(route => route.part)).keys()
  skus = Set.of(parts.flat_map(part => stock.offers(part)))
  largest = skus.map(sku => parts.sum(part => stock.item(sku).pieces_of(part))).max()
  Draw {
    demand,
    skus,
    units: if largest is some(pieces) { demand.count.ceil_div(pieces) } else { 0 },
  }
}

// Sees at once that nine vehicles can't share eight pumps, where the solver would try each way of
// handing them out.
fn shortage_by_count(demands: [Demand], routes: [Routes], stock: Stock, open: Basket) -> Shortage? {
  draws = demands.map(demand => least_draw(demand, routes, stock))
  for pool in Set.of(draws.map(draw => draw.skus.keys().sorted())) {
    // One kit may serve several demands of a repair, so only its largest is counted.
    var largest = Map<Size, Draw>()
    for draw in draws {
      if draw.units <= (largest.get(draw.demand.repair)?.units else 0) { continue }
      if draw.skus.all(sku => pool.has(sku)) { largest[draw.demand.repair] = draw }
    }

    if largest.values().sum(draw => draw.units) > pool.sum(sku => units_in(open, sku)) {
      return Shortage { demands: largest.map((_, draw) => draw.demand), skus: pool }
    }
  }

  none
}

fn Translator.problem_for(edit self, demands: [Demand], open: Basket) -> Problem {
  var problem = Problem {}
  for demand in demands {
    problem.goals.push((@tasks.id_of(:meet(demand.repair, demand.need)), demand.count))
  }

  // A task's ways may bring up new tasks.
  while @tasks.values.get(problem.tasks.size) is some(task) {
    problem.tasks.push(match task {
      :meet(repair, need) => @ways_to_meet(repair, need)
      :obtain(repair, part) => @ways_to_obtain(repair, part)
    })
  }

  problem.levels = @bins.values.map(bin => if bin is :shelf(sku) { units_in(open, sku) } else { 0 })
  problem
}

fn routes_of(routes: [Routes], repair: Size, need: Need) -> [Route] {
  routes[repair].get(need) else panic("every need of a repair was traced")
}

// There's one way for each route, in the same order.
fn Translator.ways_to_meet(edit self, repair: Size, need: Need) -> List<Way> {
  routes_of(@routes, repair, need).map(route => {
    companions = route.companions.map((other, count) => (@tasks.id_of(:meet(repair, other)), count))
    Way.route(@tasks.id_of(:obtain(repair, route.part)), companions)
  })
}

fn Translator.ways_to_obtain(edit self, repair: Size, part: PartNumber) -> List<Way> {
  tray = @bins.id_of(:tray(repair, part))
  var ways: List<Way> = [:spare(tray)]
  for sku in @stock.offers(part) {
    item = @stock.item(sku)
    contents =
      item.contents.map(each => (@bins.id_of(:tray(repair, each.part)), Int(each.quantity)))
    ways.push(:buy(@bins.id_of(:shelf(sku)), tray, item.pieces_of(part), contents))
  }

  ways
}

fn Translator.sku_on(self, bin: BinId) -> Sku? {
  if @bins.values[bin] is :shelf(sku) { sku } else { none }
}

fn Translator.supplies_from(self, choices: [Choice]) -> Map<Size, Supply> {
  var supplies = Map<Size, Supply>()
  for choice in choices {
    match @tasks.values[choice.task] {
      :meet(repair, need) => {
        route = routes_of(@routes, repair, need)[choice.way]
        fit = Fit {
          need,
          count: choice.uses,
          part: route.part,
          steps: route.steps.map(step => step.value),
          depth: choice.depth,
        }

        supplies.get_or_insert(repair, Supply {}).fits.push(fit)
      }
      // The first way to obtain a piece is to use a spare, and the others follow the offers.
      :obtain(repair, part) => if choice.way > 0 {
        sku = @stock.offers(part)[choice.way - 1]
        supplies.get_or_insert(repair, Supply {}).basket.get_or_insert(sku, 0) += choice.uses
      }
    }
  }

  supplies
}
