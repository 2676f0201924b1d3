// What the maker's catalog says, and which of it applies to a vehicle.
import json { Json }
import ./chassis { Assembly, Chassis, Range, Vehicle }
import ./job { Wanted }
import ./parts { PartNumber, Pieces }

// Within `range`, the new part can be fitted in place of the old one, if each is fitted with all
// of `companions`. That field has no default, so that a reply which lacks it is refused.
pub data Replacement {
  old_part: PartNumber,
  new_part: PartNumber,
  range: Range,
  is_two_way: Bool = false,
  companions: List<Pieces>,
}

pub Replacement is Json {
  old_part as "old", new_part as "new", is_two_way as "two_way"
}

// `assembly` is none for a general part, such as a bolt. `fits` is where the part was first used.
// `replacements` has those that name the part on either side.
pub data Page {
  part: PartNumber,
  name: Text,
  assembly: Assembly? = none,
  fits: List<Range>,
  replacements: List<Replacement>,
}

pub Page is Json

// The pages that a job leads to. A part that the maker doesn't list has none.
pub data Catalog { assemblies: Set<Assembly>, pages: Map<PartNumber, Page> = Map() }

// One use of a replacement: `to` is fitted where `from` was called for.
pub data Step { from: PartNumber, to: PartNumber, replacement: Replacement }

// Rules 1 and 2 of NOTES.md. This is spelled out, and shares nothing with the code that it judges.
pub spec fn is_allowed(step: Step, chassis: Chassis) -> Bool {
  entry = step.replacement
  is_forward = step.from == entry.old_part and step.to == entry.new_part
  is_reverse = step.from == entry.new_part and step.to == entry.old_part
  (is_forward or (is_reverse and entry.is_two_way))
    and chassis.series == entry.range.series
    and entry.range.first <= chassis.serial
    and chassis.serial <= entry.range.last
}

// Returns the step that this replacement offers from `part` on this chassis, if any.
pub fn Replacement.step_from(self, part: PartNumber, chassis: Chassis) -> Step? {
  claim if result is some(step) {
    step.from == part and step.replacement == self and is_allowed(step, chassis)
  }

  // No replacement that's allowed is passed over.
  claim every to: PartNumber {
    if is_allowed(Step { from: part, to, replacement: self }, chassis) {
      result is some(step) and step.to == to
    }
  }

  if not @range.covers(chassis) { return none }
  if part == @old_part { return Step { from: part, to: @new_part, replacement: self } }
  if part == @new_part and @is_two_way {
    return Step { from: part, to: @old_part, replacement: self }
  }

  none
}

pub spec fn Catalog.lists(self, step: Step) -> Bool {
  @pages.get(step.from) is some(page) and page.replacements.has(step.replacement)
}

pub fn Catalog.steps_from(self, part: PartNumber, chassis: Chassis) -> List<Step> {
  claim every step in result {
    step.from == part and @lists(step) and is_allowed(step, chassis)
  }

  page = @pages.get(part) else return []
  page.replacements.filter_map(replacement => replacement.step_from(part, chassis))
}

// A part that's called for, and the assembly that it goes in.
pub data Need { part: PartNumber, assembly: Assembly? }

// A part goes in the assembly that its page names, and if there's none, in `otherwise`.
pub spec fn Catalog.placed(self, part: PartNumber, otherwise: Assembly?) -> Need {
  if @pages.get(part) is some(page) and page.assembly is some(own) {
    Need { part, assembly: own }
  } else {
    Need { part, assembly: otherwise }
  }
}

// A companion goes in its own assembly, or if it's a general part, where its main part goes.
pub fn Catalog.companion_need(self, main: Need, part: PartNumber) -> Need {
  claim result == @placed(part, main.assembly)

  page = @pages.get(part) else return Need { part, assembly: main.assembly }
  Need { part, assembly: page.assembly else main.assembly }
}

// Why a part that the workshop asked for can't be traced.
pub type Misfit =
  | unlisted
  | unknown_assembly(Assembly)
  | belongs_in(Assembly)
  | assembly_not_given
  | not_for_chassis(Chassis, List<Range>)

// Places a wanted part on the vehicle. It has to be a part that was first used on that chassis,
// since a chain of replacements that begins with the wrong part ends with one.
pub fn Catalog.wanted_need(self, vehicle: Vehicle, wanted: Wanted) -> Need {
  claim if succeeds { result == @placed(wanted.part, wanted.assembly) }

  page = @pages.get(wanted.part) else fail Misfit.unlisted
  if wanted.assembly is some(given) {
    if not @assemblies.has(given) { fail Misfit.unknown_assembly(given) }
    if page.assembly is some(listed) and listed != given { fail Misfit.belongs_in(listed) }
  }

  assembly = page.assembly else wanted.assembly
  if assembly is none and not vehicle.swapped.is_empty() { fail Misfit.assembly_not_given }

  chassis = vehicle.chassis_for(assembly)
  if not page.fits.any(range => range.covers(chassis)) {
    fail Misfit.not_for_chassis(chassis, page.fits)
  }

  Need { part: wanted.part, assembly }
}
