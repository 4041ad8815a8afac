import ./drawn { Shipment }
import ./model
import ./samples { agreed, cartons_of, container, orders_for, orders_with_ports, records_of }

fn messages(shown: Records, slipped: Str = "") -> List<Text> {
  faults(orders_for("a b c", slipped), shown).map(fault => fault.message())
}

test "records that agree are ready, whatever their order, and whoever lists an empty container" {
  booked = [container("X", "a b"), container("Y", "c"), container("Z", "")]
  expect messages(records_of(booked, [container("Y", "c"), container("X", "b a")])).is_empty()
}

test "equal totals aren't enough" {
  booked = [container("X", "a b"), container("Y", "c")]
  expect messages(records_of(booked, [container("X", "a"), container("Y", "b c")])) == [
    "X has 4 cartons at the carrier, and 2 at the broker",
    "Y has 2 cartons at the carrier, and 4 at the broker",
  ]
}

test "equal counts aren't enough" {
  expect messages(records_of([container("X", "a")], [container("X", "b")]))
    == ["X has different cartons at the carrier and at the broker"]
}

test "a container that only one server has is a difference" {
  one = [container("X", "a")]
  two = [container("X", "a"), container("Y", "b")]
  expect messages(records_of(one, two)) == ["Y has 0 cartons at the carrier, and 2 at the broker"]
  expect messages(records_of(two, one)) == ["Y has 2 cartons at the carrier, and 0 at the broker"]
}

test "a container over either limit isn't ready" {
  expect messages(agreed([container("X", "a b c")]))
    == ["X holds 90 kg and 3 m3, but takes only 100 kg and 2 m3"]
  expect messages(agreed([Booked { ..container("X", "a"), max_kg: 29.999 }]))
    == ["X holds 30 kg and 1 m3, but takes only 29.999 kg and 2 m3"]
}

test "a container that's over a limit only by the file isn't ready, even if it's open" {
  var wanted = orders_for("a")
  wanted.sets["a"].cartons[0].kg = 91
  (sealed, state) = each((true, "sealed"), (false, "open"))
  expect faults(wanted, agreed([container("X", "a", sealed)])).map(fault => fault.message())
    == ["X is {state}, and by the file holds 101 kg and 1 m3, but takes only 100 kg and 2 m3"]
}

test "a set with a carton that's missing or repeated isn't ready" {
  [table, chairs] = cartons_of("a") else panic("a set has two cartons")
  cartons = each<List<Carton>>([table], [table, table], [table, chairs, chairs])
  expect messages(agreed([Booked { ..container("X", ""), cartons }]))
    == ["X doesn't have exactly one of each carton of set a"]
}

test "a set that's in two containers isn't ready" {
  expect messages(agreed([container("X", "a"), container("Y", "a")]))
    == ["set a is in Y, and in another container too"]
}

test "a set that isn't made isn't ready, unless it's already sealed in" {
  expect messages(agreed([container("X", "a")]), slipped: "a")
    == ["set a is in X, but won't be made by the cutoff"]
  expect messages(agreed([container("X", "a", sealed: true)]), slipped: "a").is_empty()
}

test "a cancelled set isn't ready, unless it's already sealed in" {
  wanted = orders_for("a b", cancelled: "a")
  expect faults(wanted, agreed([container("X", "a b")])).map(fault => fault.message())
    == ["set a is in X, but is cancelled"]
  expect faults(wanted, agreed([container("X", "a b", sealed: true)])).is_empty()
}

test "a stranger's set, or nothing at all, isn't ready" {
  expect messages(agreed([container("X", "z")])) == ["set z is in X, but not in the shipment file"]
  expect messages(agreed([container("X", "")])) == ["no set is aboard"]
}

fn messages_with_ports(shown: Records) -> List<Text> {
  faults(orders_with_ports("a b c", for_brest: "c"), shown).map(fault => fault.message())
}

test "the servers have to agree on the port of a loaded container" {
  booked = [container("X", "a", port: "Hamburg")]
  expect messages_with_ports(records_of(booked, [container("X", "a", port: "Brest")]))
    == ["X goes to Hamburg at the carrier, and to Brest at the broker"]
  expect messages_with_ports(records_of(booked, [container("X", "a")]))
    == ["X goes to Hamburg at the carrier, and to no port at the broker"]
  expect messages_with_ports(records_of(booked, [container("X", "b", port: "Brest")]))
    == ["X has different cartons at the carrier and at the broker"]
}

test "they needn't agree on the port of one that's empty at both" {
  loaded = container("X", "a", port: "Hamburg")
  sealed = each(true, false)
  booked = [loaded, container("Y", "", sealed, port: "Hamburg")]
  listed = [loaded, container("Y", "", sealed, port: each<Text?>("Brest", none))]
  expect messages_with_ports(records_of(booked, listed)).is_empty()
}

test "a set in a container for another port isn't ready, unless it's already sealed in" {
  expect messages_with_ports(agreed([container("X", "a c", port: "Hamburg")]))
    == ["set c is for Brest, but is in X, which goes to Hamburg"]
  expect messages_with_ports(agreed([container("X", "a c", sealed: true, port: "Hamburg")]))
    .is_empty()
}

test "faults of loading come container by container, and the others rule by rule" {
  var wanted = orders_with_ports("a b c d", for_brest: "a")
  wanted.spellings["hamburg"] = "Hamburg"
  wanted.sets["a"].ready = samples.march(2)
  wanted.sets["b"].is_cancelled = true
  wanted.reroutes["W"] = "Brest"
  shown = agreed([
    container("X", "", port: "HAMBURG"),
    container("Y", "a", port: "Hamburg"),
    container("Z", "b c d", port: "Hamburg"),
  ])
  expect faults(wanted, shown).map(fault => fault.message()) == [
    "set a is in Y, but won't be made by the cutoff",
    "Z holds 90 kg and 3 m3, but takes only 100 kg and 2 m3",
    "set b is in Z, but is cancelled",
    "W is rerouted to Brest, but isn't booked",
    `X goes to "HAMBURG", but the file has "Hamburg"`,
    "set a is for Brest, but is in Y, which goes to Hamburg",
  ]
}

test "a drawn shipment is ready just when a plain reading of the rules says so" (
  shipment: Shipment,
) {
  (wanted, shown) = (shipment.orders(), shipment.records())
  expect faults(wanted, shown).is_empty() == model.is_ready(wanted, shown)
}
