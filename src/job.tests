const repair = `
  {"name": "Simba", "chassis": "HZJ75-31200", "swapped": {"engine": "HZJ79-4"},
   "parts": [{"part": "A", "quantity": 2}, {"part": "B", "quantity": 1, "assembly": "engine"}]}
  `

fn job_of(repairs: Str) -> Text { `{"repairs": [` + repairs + `]}` }

fn refusal(repairs: Str) -> Text {
  _ = read_repairs(job_of(repairs)) catch e { return e.reason }
  "accepted"
}

test "a repair is read" {
  expect read_repairs(job_of(repair)) == [
    Repair {
      name: "Simba",
      chassis: Chassis { series: "HZJ75", serial: 31_200 },
      swapped: Map.of_pairs([("engine", Chassis { series: "HZJ79", serial: 4 })]),
      parts: [
        Wanted { part: "A", quantity: 2 },
        Wanted { part: "B", quantity: 1, assembly: "engine" },
      ],
    },
  ]
}

test "a mistake is refused, with its place" {
  expect refusal(repair.replace("swapped", "swaped")).contains("swaped")
  expect refusal(repair.replace("HZJ79-4", "HZJ79")).contains("a dash and a serial number")
  expect refusal(repair.replace("2}", each("0}", "-1}", "10001}"))).contains("parts[0].quantity")
  expect refusal(repair.replace(`"A"`, each(`""`, `".."`, `"A\n"`))).contains("parts[0].part")
  expect refusal(repair.replace("Simba", " ")).contains("can't be blank")
  expect refusal(`{"name": "Simba", "chassis": "A-1", "parts": []}`).contains("can't be empty")
}

test "an assembly can't have two donors" {
  twice = repair.replace(`"HZJ79-4"`, `"HZJ79-4", "engine": "HZJ79-5"`)
  expect refusal(twice) == `"repairs[0].swapped.*": appears twice`
}

test "two repairs can't share a name" {
  expect refusal("{repair}, {repair}") == "two repairs are named Simba"
}

test "a byte-order mark, as some editors save, is skipped" {
  expect read_repairs("\u{feff}{job_of(repair)}").size == 1
}
