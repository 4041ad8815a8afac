import ./cargo { Load }

const bistro =
  `[{"contents": "table", "kg": 20.5, "m3": 0.3}, {"contents": "2 chairs", "kg": 9, "m3": 0.25}]`

const set_a = `{"id": "A", "buyer": "Hagen", "product": "Bistro", "due": "2027-03-01"}`

fn file_with(sets: Str, product: Str = bistro) -> Text {
  "\{\"booking\": \"SGN1\", \"products\": \{\"Bistro\": {product}\}, \"sets\": [{sets}]\}"
}

test "a set gets its product's cartons, numbered from 1" {
  cartons = parse(file_with(set_a)).sets["A"].cartons
  expect cartons == [
    Carton { set: "A", number: 1, buyer: "Hagen", contents: "table", kg: 20.5, m3: 0.3 },
    Carton { set: "A", number: 2, buyer: "Hagen", contents: "2 chairs", kg: 9, m3: 0.25 },
  ]
  expect Load.of(cartons) == Load { kg: 29.5, m3: 0.55 }
}

test "a set that's finished on the day of the cutoff is in time" {
  cutoff = time.Date.of(2027, 1, 14) else panic("that's a date")
  for (ready, is_made) in [("2027-01-13", true), ("2027-01-14", true), ("2027-01-15", false)] {
    line = set_a.replace(`"due"`, "\"ready\": \"{ready}\", \"due\"")
    expect parse(file_with(line)).sets["A"].is_made_by(cutoff) == is_made
  }

  expect parse(file_with(set_a)).sets["A"].is_made_by(cutoff)
}

test "a repeated set or an unknown product is refused" {
  expect parse(file_with("{set_a}, {set_a}")) fails Mistake.repeated_set("A")
  expect parse(file_with(set_a.replace("Bistro", "Sofa"))) fails Mistake.unknown_product(
    "A",
    "Sofa",
  )
}

test "a misspelled name, a blank id or an impossible date is refused" {
  (from, to) = each((`"due"`, `"raedy": "2027-02-01", "due"`), (`"A"`, `" "`), ("03-01", "02-30"))
  expect parse(file_with(set_a.replace(from, to))) fails json.Error { .. }
}

test "a product needs cartons, with weights that are in range and aren't rounded" {
  expect parse(file_with(set_a, "[]")) fails json.Error { .. }

  kg = each("0", "-1", "1000000.001", "1e300", "20.0004")
  expect parse(file_with(set_a, bistro.replace("20.5", kg))) fails json.Error { .. }
}

fn file_and(parts: Str) -> Text { "{file_with(set_a).trim_suffix("}")}, {parts}\}" }

test "a set gets its buyer's port, and a reroute may be to that of a buyer who has no set" {
  wanted =
    parse(file_and(`"ports": {"Hagen": "Hamburg", "Moreau": "Brest"}, "reroute": {"X": "Brest"}`))
  expect wanted.has_ports and wanted.sets["A"].port == "Hamburg" and wanted.reroutes["X"] == "Brest"

  plain = parse(file_with(set_a))
  expect not plain.has_ports and plain.sets["A"].port is none and plain.reroutes.is_empty()
}

test "buyers and ports are compared exactly" {
  expect parse(
    file_and(each(`"ports": {}`, `"ports": {"hagen": "Hamburg"}`))
  ) fails Mistake.no_port("Hagen")
  expect parse(
    file_and(`"ports": {"Hagen": "Hamburg"}, "reroute": {"X": "Hamburg "}`)
  ) fails Mistake.unknown_port("X", "Hamburg ")
}

test "a blank port, or two for one buyer or container, is refused" {
  parts = each(
    `"ports": {"Hagen": "Hamburg", "Moreau": " "}`,
    `"ports": {"Hagen": "Hamburg"}, "reroute": {"X": ""}`,
    `"ports": {"Hagen": "Hamburg", "Hagen": "Brest"}`,
    `"ports": {"Hagen": "Hamburg", "Moreau": "Brest"}, "reroute": {"X": "Hamburg", "X": "Brest"}`,
  )
  expect parse(file_and(parts)) fails json.Error { .. }
}

test "a set is cancelled just if the list has its id" {
  expect parse(file_and(`"cancelled": ["A"]`)).sets["A"].is_cancelled
  expect not parse(each(file_with(set_a), file_and(`"cancelled": []`))).sets["A"].is_cancelled
}

test "cancelled ids are compared exactly" {
  id = each("a", "A ", "")
  expect parse(file_and("\"cancelled\": [\"{id}\"]")) fails Mistake.unknown_cancellation(id)
}

test "a cancelled set's line is checked like any other" {
  file = file_and(`"cancelled": ["A"]`)
  expect parse(
    file.replace(`"product": "Bistro"`, `"product": "Sofa"`)
  ) fails Mistake.unknown_product("A", "Sofa")
  expect parse(file.replace(set_a, "{set_a}, {set_a}")) fails Mistake.repeated_set("A")
}
