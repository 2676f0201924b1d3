import ./catalog { Replacement }
import ./effort { GaveUp }
import ./samples { catalog_of, one_way, plain_vehicle, serials, two_way, with_axle_from }

const need_a = Need { part: "A", assembly: "axle" }

// Writes each route from A as its parts and then its companions, as in "A>B>C+X*2".
fn routes_from_a(replacements: [Replacement], vehicle: Vehicle = plain_vehicle()) -> Text {
  var effort = Effort.new(10_000)
  routes = routes_for(catalog_of(replacements), vehicle, need_a, edit effort)
  routes
    .map(route => {
      chain = route.steps.map(step => ">{step.to}").join("")
      companions = route.companions.map((need, count) => "+{need.part}*{count}").join("")
      "A{chain}{companions}"
    })
    .join(" ")
}

test "a chain collects the companions of every step" {
  expect routes_from_a([one_way("A", "B", "X*2"), one_way("B", "C", "X Y")])
    == "A A>B+X*2 A>B>C+X*3+Y*1"
}

test "a chain never goes back up a one-way replacement to reach a sibling" {
  expect routes_from_a([one_way("A", "C"), one_way("B", "C")]) == "A A>C"
}

test "a chain stops at a step that's out of range" {
  chain = [one_way("A", "B"), one_way("B", "C", range: serials(500, 999)), one_way("C", "D")]
  expect routes_from_a(chain) == "A A>B"
  expect routes_from_a(chain, with_axle_from(500)) == "A A>B A>B>C A>B>C>D"
}

test "loops end" {
  expect routes_from_a([two_way("A", "B", "X"), one_way("B", "C"), one_way("C", "A")])
    == "A A>B+X*1 A>B>C+X*1"
  expect routes_from_a([one_way("A", "A")]) == "A"
}

test "a longer route replaces a shorter one only if it needs less" {
  expect routes_from_a([one_way("A", "C", "X"), one_way("A", "B"), one_way("B", "C")])
    == "A A>B A>B>C"
  expect routes_from_a([one_way("A", "C", "X"), one_way("A", "B"), one_way("B", "C", "Y")])
    == "A A>B A>C+X*1 A>B>C+Y*1"
}

test "companions are traced too, even if they call for each other" {
  catalog = catalog_of([one_way("A", "B", "X"), one_way("X", "Y", "Z A")])
  var effort = Effort.new(10_000)
  traced = trace_needs(catalog, plain_vehicle(), [need_a], edit effort)
  expect traced.keys().map(need => Text(need.part)).sorted() == ["A", "X", "Z"]
}

test "tracing gives up when its effort is spent" {
  var effort = Effort.new(1)
  expect routes_for(
    catalog_of([one_way("A", "B")]),
    plain_vehicle(),
    need_a,
    edit effort,
  ) fails GaveUp {}
}
