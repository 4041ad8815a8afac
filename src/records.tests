import ./samples { cartons_of }

test "the order of cartons doesn't matter, even if two of them have the same number" {
  table_carton = cartons_of("a")[0]
  twin = Carton { ..table_carton, contents: "spares" }
  expect are_same_cartons([table_carton, twin], [twin, table_carton])
  expect not are_same_cartons([table_carton, twin], [twin, twin])
}

test "a port of the broker's that's blank or isn't text is read as none" {
  for given in [`"Hamburg"`, `" "`, "null", "7", `{"code": "DEHAM"}`] {
    listed = `{"number": "X", "sealed": false, "cartons": [], "port": ` + given + "}"
    list = json.decode<PackingList>(`{"version": 1, "containers": [` + listed + "]}")
    expect list.containers[0].port == if given == `"Hamburg"` { some("Hamburg") } else { none }
  }
}
