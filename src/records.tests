import ./samples { cartons_of }

test "the order of cartons doesn't matter, even if two of them have the same number" {
  table_carton = cartons_of("a")[0]
  twin = Carton { ..table_carton, contents: "spares" }
  expect are_same_cartons([table_carton, twin], [twin, table_carton])
  expect not are_same_cartons([table_carton, twin], [twin, twin])
}
