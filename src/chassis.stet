// Chassis numbers, the catalog's ranges of them, and vehicles that carry more than one.
import json { Json }

// A chassis number, such as HZJ75-0031200: a series, a dash and a serial number.
pub data Chassis { series: Text, serial: Int }

pub Chassis is Shown, FromText {
  misfit = "must be a series, a dash and a serial number, as in HZJ75-0031200"

  fn text(self) -> Text { "{@series}-{@serial.zero_pad(7)}" }

  fn read(text: Str) -> Chassis? {
    (series, digits) = text.cut_last('-')
    if series.is_empty() { return none }
    Chassis { series, serial: try (try digits).parse_digits(10) }
  }
}

// The chassis of one series from `first` to `last`, both included.
pub data Range { series: Text, first: Int, last: Int } where first <= last, "ends before it begins"
pub Range is Json

pub Range is Shown {
  fn text(self) -> Text { "{@series}-{@first.zero_pad(7)} to {@last.zero_pad(7)}" }
}

pub fn Range.covers(self, chassis: Chassis) -> Bool {
  chassis.series == @series and @first <= chassis.serial <= @last
}

// A section of a vehicle, by the catalog's name for it, such as "front-axle".
pub type Assembly = Text

// `swapped` has the chassis number of the vehicle that each swapped assembly came from.
pub data Vehicle { chassis: Chassis, swapped: Map<Assembly, Chassis> = Map() }

// Returns the chassis number that decides what fits in this assembly.
pub fn Vehicle.chassis_for(self, assembly: Assembly?) -> Chassis {
  claim if assembly is some(name) and @swapped.get(name) is some(donor) {
    result == donor
  } else {
    result == @chassis
  }

  name = assembly else return @chassis
  @swapped.get(name) else @chassis
}
