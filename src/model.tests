// Compares the planner with a brute-force model of the spec, in small random workshops. The model
// calls nothing of the program's.
import random { Rng }
import ./catalog { Replacement }
import ./job { Repair }
import ./plan
import ./samples { catalog_of, item_of, one_way, repair_of, serials, stock_of }
import ./stock { Item, Shillings, Units }

const letters = "ABCDE"

data World { replacements: List<Replacement>, items: List<Item>, repairs: List<Repair> }

fn any_part(edit rng: Rng) -> Text { "{Char(letters[rng.below(letters.size)])}" }

fn any_pieces(edit rng: Rng, kinds: Int, most: Int) -> Text {
  List.filled_by(kinds, _ => "{any_part(edit rng)}*{rng.between(1, most)}").join(" ")
}

fn any_world(seed: u64) -> World {
  var rng = random.new(seed)
  replacements = List.filled_by(rng.between(3, 12), _ => {
    range = serials(rng.between(1, 2), rng.between(2, 3))
    companions = any_pieces(edit rng, max(rng.between(-2, 2), 0), 2)
    entry = one_way(any_part(edit rng), any_part(edit rng), companions, range)
    Replacement { ..entry, is_two_way: rng.chance(0.3) }
  })

  items = List.filled_by(5, at => {
    contents = any_pieces(edit rng, max(rng.between(0, 3), 1), rng.between(1, 3))
    item = item_of(contents, Units(rng.between(1, 3)), Shillings(rng.between(0, 9)))
    Item { ..item, sku: "item {at}" }
  })

  repairs = List.filled_by(rng.between(3, 8), at => {
    repair_of("{at}", any_pieces(edit rng, rng.between(1, 2), rng.between(1, 3)), rng.between(1, 3))
  })

  World { replacements, items, repairs }
}

// How many of each part, or of each item.
type Counts = [Int; 5]

fn counts_by(count: fn(Int) -> Int) -> Counts { [count(0), count(1), count(2), count(3), count(4)] }

fn index_of(part: Str) -> Int { letters.find(part[0]) else panic("it's one of the letters") }

fn just_one(at: Int) -> Counts {
  counts_by(i => if i == at { 1 } else { 0 })
}

fn plus(a: Counts, b: Counts) -> Counts { counts_by(i => a[i] + b[i]) }
fn is_within(a: Counts, b: Counts) -> Bool { [0, 1, 2, 3, 4].all(i => a[i] <= b[i]) }

// Adds to a list that keeps only the least counts. Returns false if these weren't among them.
fn add_least(edit least: List<Counts>, counts: Counts) -> Bool {
  if least.any(known => is_within(known, counts)) { return false }
  least.retain(known => not is_within(counts, known))
  least.push(counts)
  true
}

// Returns the least sums of one from each list, up to a limit.
fn sums(left: [Counts], right: [Counts], limit: Counts) -> List<Counts> {
  var least = List<Counts>()
  for a in left {
    for b in right {
      if is_within(plus(a, b), limit) { _ = add_least(edit least, plus(a, b)) }
    }
  }

  least
}

fn World.on_shelves(self) -> Counts { counts_by(i => Int(@items.get(i)?.in_stock else 0)) }

fn World.pieces_in(self, basket: Counts) -> Counts {
  var counts: Counts = [0; 5]
  for at, item in @items {
    for pieces in item.contents {
      counts[index_of(pieces.part)] += basket[at] * pieces.quantity
    }
  }

  counts
}

// Returns the sets of pieces that would do a repair. A part will do for itself, and so will
// anything that does for its replacement and for each of the companions.
fn World.sets_for(self, repair: Repair) -> List<Counts> {
  limit = @pieces_in(@on_shelves())
  var sets = List.filled_by(5, part => List.filled(1, just_one(part)))
  var is_growing = true
  while is_growing {
    is_growing = false
    for entry in @replacements {
      if not (entry.range.first <= repair.chassis.serial <= entry.range.last) { continue }
      var directions = List.filled(1, (index_of(entry.old_part), index_of(entry.new_part)))
      if entry.is_two_way { directions.push((directions[0].1, directions[0].0)) }
      for (from, to) in directions {
        var found = sets[to]
        for pieces in entry.companions {
          for _ in 0..pieces.quantity { found = sums(found, sets[index_of(pieces.part)], limit) }
        }

        for counts in found {
          if add_least(edit sets[from], counts) { is_growing = true }
        }
      }
    }
  }

  var whole: List<Counts> = [[0; 5]]
  for wanted in repair.parts {
    for _ in 0..wanted.quantity { whole = sums(whole, sets[index_of(wanted.part)], limit) }
  }

  whole
}

// Tries every basket that the shelves could fill, where there are at most 3 of each item.
fn World.baskets_for(self, repair: Repair) -> List<Counts> {
  sets = @sets_for(repair)
  var least = List<Counts>()
  for code in 0..1024 {
    basket: Counts = counts_by(i => (code >> (2 * i)) & 3)
    if not is_within(basket, @on_shelves()) { continue }
    pieces = @pieces_in(basket)
    if sets.any(set => is_within(set, pieces)) { _ = add_least(edit least, basket) }
  }

  least
}

type Status = ready | promised | lacking | undecided

// The model can't tell when the search will run out of steps, so it takes that from `planned`.
fn World.modeled(self, planned: [Status]) -> List<Status> {
  var taken: List<Counts> = [[0; 5]], statuses = List<Status>()
  for at, repair in @repairs {
    baskets = @baskets_for(repair)
    together = sums(taken, baskets, @on_shelves())
    if planned[at] is :undecided {
      statuses.push(:undecided)
    } else if together.is_empty() {
      statuses.push(if baskets.is_empty() { :lacking } else { :promised })
    } else {
      statuses.push(:ready)
      taken = together
    }
  }

  statuses
}

fn World.planned(self) -> List<Status> {
  made = plan.make_plan(@repairs, catalog_of(@replacements), stock_of(@items), 20_000)
  made.verdicts.map(verdict => match verdict {
    :ready(_) => Status.ready
    :blocked(obstacles) => if obstacles[0] is :promised(_, _) { :promised } else { :lacking }
    :undecided => :undecided
  })
}

test "a repair is ready just when the model says that it can be" (seed: u64) {
  set_time_limit(120s)
  world = any_world(seed)
  planned = world.planned()
  expect planned == world.modeled(planned)
}

// These catalogs are far more tangled than a maker's, since any part may replace or accompany any
// other, and the search gets only a few steps.
test "the same holds in a fixed run of workshops, where under 1% of repairs are undecided" {
  set_time_limit(120s)
  var seen = List<Status>()
  for seed in 0..3_000 {
    world = any_world(u64(seed))
    planned = world.planned()
    expect (seed, planned) == (seed, world.modeled(planned))
    seen.extend(planned)
  }

  expect seen.count(status => status is :undecided) < seen.size / 100
  for common in [Status.ready, :promised, :lacking] {
    expect seen.count(status => status == common) > 1_000
  }
}
