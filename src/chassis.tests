fn number(text: Str) -> Chassis { Chassis.read(text) else panic("that's a chassis number") }

test "a chassis number is a series and a serial number" {
  expect number("HZJ75-0031200") == Chassis { series: "HZJ75", serial: 31_200 }
  expect number("FJ45-LP-7") == Chassis { series: "FJ45-LP", serial: 7 }
  expect "{number("HZJ75-31200")}" == "HZJ75-0031200"
}

test "anything else is refused" {
  text = each("", "HZJ75", "HZJ75-", "-12", "HZJ75-12A", "HZJ75-+12", "A-99999999999999999999")
  expect Chassis.read(text) is none
}

test "a range has both of its ends, and only its own series" {
  range = Range { series: "HZJ75", first: 100, last: 200 }
  expect range.covers(number(each("HZJ75-100", "HZJ75-200")))
  expect not range.covers(number(each("HZJ75-99", "HZJ75-201", "HZJ79-150", "HZJ7-150")))
}

test "a swapped assembly goes by its donor's number" {
  own = number("HZJ75-100")
  donor = number("HZJ79-5")
  vehicle = Vehicle { chassis: own, swapped: Map.of_pairs([("front-axle", donor)]) }
  expect vehicle.chassis_for("front-axle") == donor
  expect vehicle.chassis_for("engine") == own
  expect vehicle.chassis_for(none) == own
}
