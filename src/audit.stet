// What it means for a repair to be ready, and a check of that which trusts nothing in the search.
import ./catalog { Catalog, Need, is_allowed }
import ./chassis { Vehicle }
import ./job { Repair, Wanted }
import ./ledger { Basket }
import ./parts { PartNumber, Pieces }
import ./stock { Sku, Stock }
import ./supply { Fit }

// ## The rules

// Rules 1 and 2 of NOTES.md: an unbroken chain of the catalog's replacements, each allowed on this
// assembly's chassis, leads from the part that's called for to the part that's fitted.
pub spec fn is_justified(fit: Fit, catalog: Catalog, vehicle: Vehicle) -> Bool {
  chassis = vehicle.chassis_for(fit.need.assembly)
  part_after(fit, fit.steps.size) == fit.part and every at, step in fit.steps {
    step.from == part_after(fit, at) and catalog.lists(step) and is_allowed(step, chassis)
  }
}

spec fn part_after(fit: Fit, steps: Int) -> PartNumber {
  if fit.steps.get(steps - 1) is some(step) { step.to } else { fit.need.part }
}

spec fn asked_for(need: Need, parts: [Wanted], catalog: Catalog) -> Int {
  parts.sum(wanted => {
    if catalog.placed(wanted.part, wanted.assembly) == need { wanted.quantity } else { 0 }
  })
}

// Each piece that's fitted takes the companions of every step on its way.
spec fn companions_of(need: Need, fit: Fit, catalog: Catalog) -> Int {
  fit.steps.sum(step => step.replacement.companions.sum(pieces => {
    if catalog.placed(pieces.part, fit.need.assembly) == need {
      fit.count * pieces.quantity
    } else {
      0
    }
  }))
}

spec fn called_for(need: Need, repair: Repair, fits: [Fit], catalog: Catalog) -> Int {
  asked_for(need, repair.parts, catalog) + fits.sum(fit => companions_of(need, fit, catalog))
}

spec fn met(need: Need, fits: [Fit]) -> Int {
  fits.sum(fit => if fit.need == need { fit.count } else { 0 })
}

spec fn fitted(part: PartNumber, fits: [Fit]) -> Int {
  fits.sum(fit => if fit.part == part { fit.count } else { 0 })
}

spec fn pieces_among(part: PartNumber, contents: [Pieces]) -> Int {
  contents.sum(pieces => if pieces.part == part { pieces.quantity } else { 0 })
}

spec fn in_one_unit(part: PartNumber, sku: Sku, stock: Stock) -> Int {
  item = stock.items.get(sku) else return 0
  pieces_among(part, item.contents)
}

spec fn bought(part: PartNumber, basket: Basket, stock: Stock) -> Int {
  basket.entry_list().sum(entry => entry.value * in_one_unit(part, entry.key, stock))
}

// Rules 1 to 3 of NOTES.md: every fit is justified, the fits meet just what the workshop asked for
// and all of their own companions, and the basket holds every piece that they take.
pub spec fn is_ready(
  repair: Repair,
  fits: [Fit],
  basket: Basket,
  catalog: Catalog,
  stock: Stock,
) -> Bool {
  vehicle = Vehicle { chassis: repair.chassis, swapped: repair.swapped }
  (every fit in fits { fit.count > 0 and is_justified(fit, catalog, vehicle) })
    and (every need: Need { met(need, fits) == called_for(need, repair, fits, catalog) })
    and (every part: PartNumber { fitted(part, fits) <= bought(part, basket, stock) })
}

// ## The check

pub fn passes(repair: Repair, fits: [Fit], basket: Basket, catalog: Catalog, stock: Stock) -> Bool {
  claim if result { is_ready(repair, fits, basket, catalog, stock) }

  vehicle = repair.vehicle()
  fits.all(fit => fit.count > 0 and follows_catalog(fit, catalog, vehicle))
    and meets_every_need(repair, fits, catalog)
    and spare_pieces(fits, basket, stock).all((_, count) => count >= 0)
}

fn follows_catalog(fit: Fit, catalog: Catalog, vehicle: Vehicle) -> Bool {
  claim if result { is_justified(fit, catalog, vehicle) }

  chassis = vehicle.chassis_for(fit.need.assembly)
  var part = fit.need.part
  for at, step in fit.steps {
    invariant part == part_after(fit, at)

    if not catalog.steps_from(part, chassis).has(step) { return false }
    part = step.to
  }

  part == fit.part
}

fn meets_every_need(repair: Repair, fits: [Fit], catalog: Catalog) -> Bool {
  claim if result {
    every need: Need { met(need, fits) == called_for(need, repair, fits, catalog) }
  }

  var unmet = Map<Need, Int>()
  for at, wanted in repair.parts {
    invariant every need: Need {
      (unmet.get(need) else 0) == asked_for(need, repair.parts[..at], catalog)
    }

    placed = catalog.wanted_need(repair.vehicle(), wanted) catch _ { return false }
    unmet.get_or_insert(placed, 0) += wanted.quantity
  }

  for at, fit in fits {
    invariant every need: Need {
      (unmet.get(need) else 0)
        == called_for(need, repair, fits[..at], catalog) - met(need, fits[..at])
    }

    unmet.get_or_insert(fit.need, 0) -= fit.count
    add_companions(edit unmet, fit, catalog)
  }

  unmet.all((_, count) => count == 0)
}

fn add_companions(edit unmet: Map<Need, Int>, fit: Fit, catalog: Catalog) {
  claim every need: Need {
    (unmet.get(need) else 0) == ((old unmet).get(need) else 0) + companions_of(need, fit, catalog)
  }

  for step in fit.steps {
    for pieces in step.replacement.companions {
      need = catalog.companion_need(fit.need, pieces.part)
      unmet.get_or_insert(need, 0) += fit.count * pieces.quantity
    }
  }
}

// Returns how many pieces of each part are left when the fits have taken theirs from the basket.
// A count is negative if the basket holds too few.
pub fn spare_pieces(fits: [Fit], basket: Basket, stock: Stock) -> Map<PartNumber, Int> {
  claim every part: PartNumber {
    (result.get(part) else 0) == bought(part, basket, stock) - fitted(part, fits)
  }

  var spare = Map<PartNumber, Int>()
  entries = basket.entry_list()
  for at, entry in entries {
    invariant every part: PartNumber {
      (spare.get(part) else 0)
        == entries[..at].sum(done => done.value * in_one_unit(part, done.key, stock))
    }

    add_contents(edit spare, entry.key, entry.value, stock)
  }

  for at, fit in fits {
    invariant every part: PartNumber {
      (spare.get(part) else 0) == bought(part, basket, stock) - fitted(part, fits[..at])
    }

    spare.get_or_insert(fit.part, 0) -= fit.count
  }

  spare
}

fn add_contents(edit spare: Map<PartNumber, Int>, sku: Sku, units: Size, stock: Stock) {
  claim every part: PartNumber {
    (spare.get(part) else 0)
      == ((old spare).get(part) else 0) + units * in_one_unit(part, sku, stock)
  }

  contents = stock.item(sku).contents
  for at, pieces in contents {
    invariant every part: PartNumber {
      (spare.get(part) else 0)
        == ((old spare).get(part) else 0) + units * pieces_among(part, contents[..at])
    }

    spare.get_or_insert(pieces.part, 0) += units * pieces.quantity
  }
}
