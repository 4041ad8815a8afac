import ./drawn { Shipment }
import ./model
import ./samples { agreed, container, orders_for, orders_with_ports, records_of }
import ./standing { Standing }
import ./verdict { Verdict }

test "the lists show each container's sets, and which have moved" {
  old_list = agreed([container("X", "a", sealed: true), container("Z", "b")]).list
  shown = agreed([container("X", "a", sealed: true), container("Y", "b z"), container("Z", "")])
  expect container_lists(orders_for("a b"), shown, old_list) == """
    Booking SGN1, cutoff 2027-03-01

    X (sealed): 2 cartons, 30 of 100 kg, 1 of 2 m3
      Set  Buyer  Product  Due         Cartons  kg  m3
      a    Hagen  Bistro   2027-03-10        2  30   1

    Y: 4 cartons, 60 of 100 kg, 2 of 2 m3
      Set  Buyer  Product  Due         Cartons  kg  m3
      b    Hagen  Bistro   2027-03-11        2  30   1  from Z
      z    Hagen  ?        ?                 2  30   1  added

    Z: 0 cartons, 0 of 100 kg, 0 of 2 m3


    """
}

test "a set that the broker had in several containers is marked as from the last" {
  old_list = agreed([container("X", "a"), container("Y", "a b"), container("Z", "b")]).list
  lists = container_lists(orders_for("a b"), agreed([container("Y", "a b")]), old_list)
  expect lists.count("from") == 1 and lists.ends_with("from Z\n\n")
}

test "each buyer is told what comes later, and why" {
  var wanted = orders_for("a b c d", slipped: "b")
  wanted.sets["c"].buyer = "Bảo Châu"
  wanted.sets["d"].cartons[0].kg = 95
  expect later_deliveries(wanted, agreed([container("X", "a")]).booking) == """
    Bảo Châu will receive 1 set later
      Set  Product  Due         Cartons  Reason
      c    Bistro   2027-03-12        2  no room

    Hagen will receive 2 sets later
      Set  Product  Due         Cartons  Reason
      b    Bistro   2027-03-11        2  not made until 2027-03-02
      d    Bistro   2027-03-13        2  too large for any container


    """
}

test "a heading has the port, and the broker's earlier one if that was another" {
  earlier = agreed([
    container("X", "", port: "Brest"),
    container("Y", "", port: "Brest"),
    container("Z", ""),
  ])
  shown = agreed([
    container("W", "", port: "Brest"),
    container("X", "", sealed: true, port: "Brest"),
    container("Y", "", port: "Le Havre"),
    container("Z", "", port: "Brest"),
  ])
  lines = container_lists(orders_with_ports("a"), shown, earlier.list).lines()
  expect lines.filter(each => each.contains(":")).map(each => each.cut(':').0).join("; ")
    == "W to Brest; X (sealed) to Brest; Y to Le Havre (was Brest); Z to Brest"
}

test "the reason that a set waits goes by its own port's containers, open or sealed" {
  var wanted = orders_with_ports("a b", for_brest: "a b")
  wanted.sets["b"].cartons[0].kg = 95
  large = Booked { ..container("X", "", port: "Hamburg"), max_kg: 1000 }
  small = container("Y", "", sealed: each(true, false), port: "Brest")
  expect reason_left(wanted.sets["a"], agreed([large, small]).booking) == "no room"
  expect reason_left(wanted.sets["b"], agreed([large, small]).booking)
    == "too large for any container"

  elsewhere = agreed(each<List<Booked>>([large], [])).booking
  expect reason_left(wanted.sets[each("a", "b")], elsewhere) == "no container for Brest"
  expect reason_left(orders_for("a").sets["a"], agreed([]).booking) == "no room"
}

test "each drawn set that isn't aboard is printed once, under its own buyer" (shipment: Shipment) {
  (wanted, booking) = (shipment.orders(), shipment.records().booking)
  model.expect_later_deliveries(wanted, booking, later_deliveries(wanted, booking))
}

test "when everything ships, the report says so" {
  expect later_deliveries(orders_for("a"), agreed([container("X", "a")]).booking)
    == "No buyer has anything to receive later.\n\n"
}

test "a cancelled set isn't among the later deliveries, or in their counts" {
  booking = agreed([container("X", "a")]).booking
  slipped = each("", "b")
  expect later_deliveries(orders_for("a c b", slipped, cancelled: "b"), booking)
    == later_deliveries(orders_for("a c"), booking)
  expect later_deliveries(orders_for("a b", slipped, cancelled: "b"), booking)
    == "No buyer has anything to receive later.\n\n"
}

test "a cancellation has the file's buyer, and each container that the broker had the set in" {
  var wanted = orders_for("d c b a", cancelled: "a b d")
  wanted.sets["b"].buyer = "Visser"
  old_list = agreed([container("Z", "a"), container("X", "a b c")]).list
  expect cancellations(wanted, agreed([]).booking, old_list) == """
    Cancelled: d for Hagen.
    Cancelled: b for Visser, taken off X.
    Cancelled: a for Hagen, taken off Z, X.


    """
}

test "a cancelled set that's still aboard isn't said to be taken off" {
  shown = agreed([container("X", "a", sealed: each(true, false))])
  expect cancellations(orders_for("a b", cancelled: "a"), shown.booking, shown.list) == ""
}

test "warnings follow the booking's order of containers, and the file's order of sets" {
  var wanted = orders_for("a b c d")
  for _, edit set in wanted.sets { set.cartons[1].m3 = 0.5 }
  wanted.sets["c"].buyer = "Visser"
  wanted.sets["c"].cartons =
    wanted.sets["c"].cartons.map(each => Carton { ..each, buyer: "Visser" })

  shown = records_of(
    [container("Z", "c z a", sealed: true), container("Y", "d"), container("X", "b")],
    [container("X", "b", sealed: true)],
  )
  expect sealed_warnings(wanted, shown) == """
    Warning: Z is sealed, and the file gives another buyer for c.
    Warning: Z is sealed, and the file gives other cartons for a, c.
    Warning: X is sealed, and the file gives other cartons for b.


    """
}

test "a container's warning of another port comes after its others" {
  var wanted = orders_with_ports("a b c", for_brest: "a b c")
  wanted.sets["b"].cartons[1].m3 = 0.5
  for id in ["b", "a"] { wanted.sets[id].is_cancelled = true }
  shown = agreed([
    container("X", "b a", sealed: true, port: "Hamburg"),
    container("Y", "c", sealed: true, port: "Brest"),
  ])
  expect sealed_warnings(wanted, shown) == """
    Warning: X is sealed, and the file gives other cartons for b.
    Warning: X is sealed, and the file cancels a, b, which will ship anyway.
    Warning: X is sealed, and the file gives another port for a, b.


    """
}

test "the counts include a container that only one server has" {
  expect carton_counts(
    records_of([container("Y", "a b")], [container("X", "a"), container("Y", "b")])
  ) == """
    Carton counts
      Container  Carrier  Broker
      Y                4       2
      X                0       2
      Total            4       4


    """
}

test "a server can't add a line to the report" {
  var wanted = orders_for("a", cancelled: "a")
  wanted.sets["a"].buyer = "Visser"
  shown = agreed([container("X\nREADY", "a", sealed: true, port: "Brest\nREADY")])
  text = container_lists(wanted, shown, shown.list)
    + cancellations(wanted, agreed([]).booking, shown.list)
    + sealed_warnings(wanted, shown)
    + carton_counts(shown)
    + Verdict.blocked([], Standing { party: :carrier, containers: ["X\nREADY"] }).text()
  expect not text.contains("\nREADY")
}
