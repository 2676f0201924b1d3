import ./samples { catalog_of, one_way, plain_vehicle, serial, serials, two_way, with_axle_from }

fn Catalog.next_parts(self, part: PartNumber, chassis: Int = 100) -> Text {
  @steps_from(part, serial(chassis)).map(step => Text(step.to)).join(" ")
}

fn Catalog.move_to(edit self, part: PartNumber, assembly: Assembly?) {
  edit page = @pages.get(part) else panic("the sample lists it")
  page.assembly = assembly
}

test "only a two-way replacement leads from new to old" {
  catalog = catalog_of([one_way("A", "B"), two_way("A", "C")])
  expect catalog.next_parts("A") == "B C"
  expect catalog.next_parts("B") == ""
  expect catalog.next_parts("C") == "A"
  expect catalog.next_parts("unlisted") == ""
}

test "a replacement applies only within its range" {
  catalog = catalog_of([one_way("A", "B", range: serials(10, 20))])
  expect catalog.next_parts("A", each(10, 20)) == "B"
  expect catalog.next_parts("A", each(9, 21)) == ""
}

test "a wanted part has to be listed for the chassis that its assembly came from" {
  catalog = catalog_of([])
  wanted = Wanted { part: "A", quantity: 1 }
  expect catalog.wanted_need(with_axle_from(999), wanted) == Need { part: "A", assembly: "axle" }
  expect catalog.wanted_need(with_axle_from(1000), wanted) fails Misfit.not_for_chassis(
    serial(1000),
    [serials(1, 999)],
  )
  expect catalog.wanted_need(plain_vehicle(), Wanted { ..wanted, part: "a" }) fails Misfit.unlisted
}

test "a general part has to be placed if anything was swapped" {
  var catalog = catalog_of([])
  catalog.move_to("A", none)
  bolt = Wanted { part: "A", quantity: 1 }
  expect catalog.wanted_need(plain_vehicle(), bolt).assembly is none
  expect catalog.wanted_need(with_axle_from(5), bolt) fails Misfit.assembly_not_given
  expect catalog.wanted_need(with_axle_from(5), Wanted { ..bolt, assembly: "axle" }).assembly
    == "axle"
  expect catalog.wanted_need(with_axle_from(5), Wanted {
    ..bolt,
    assembly: "axel",
  }) fails Misfit.unknown_assembly("axel")
}

test "the job can't move a part out of its assembly" {
  wanted = Wanted { part: "A", quantity: 1, assembly: "engine" }
  expect catalog_of([]).wanted_need(plain_vehicle(), wanted) fails Misfit.belongs_in("axle")
}

test "a companion goes in its own assembly, or else with its main part" {
  var catalog = catalog_of([])
  catalog.move_to("B", "engine")
  catalog.move_to("C", none)
  main = Need { part: "A", assembly: "axle" }
  expect catalog.companion_need(main, "B").assembly == "engine"
  expect catalog.companion_need(main, each("C", "unlisted")).assembly == "axle"
}
