import ./drawn { Shipment }
import ./model
import ./samples { agreed, cartons_of, container, orders_for, orders_with_ports, records_of }

fn summary(planned: Booking) -> Text {
  planned.containers
    .map(each => "{each.number}: {set_ids(each.cartons).sorted().join(" ")}")
    .join(", ")
}

fn obstacles(wanted: Orders, shown: Records) -> List<Text> {
  _ = make(wanted, shown) catch blocked { return blocked.faults.map(fault => fault.message()) }
  []
}

test "the sets of a dropped container take the places of those that are due later" {
  kept = [container("Y", "b e"), container("Z", "d f")]
  shown = records_of(kept, [container("X", "a c")] + kept)
  expect summary(make(orders_for("a b c d e f"), shown)) == "Y: a b, Z: c d"
}

test "a set that has slipped gives its place to the next that's waiting" {
  shown = agreed([container("X", "a b")])
  expect summary(make(orders_for("a b c d", slipped: "a"), shown)) == "X: b c"
}

test "a cancelled set gives up its place, and gets none even if there's room" {
  shown = agreed([container("X", "a b")])
  slipped = each("", "a")
  expect summary(make(orders_for("a b c d", slipped, cancelled: "a"), shown)) == "X: b c"
  expect summary(make(orders_for("a b c d", slipped, cancelled: "a c d"), shown)) == "X: b"
}

test "a container that either server calls sealed keeps its sets, and gets no more" {
  (at_carrier, at_broker) = each((true, false), (false, true), (true, true))
  shown = records_of(
    [container("X", "d", sealed: at_carrier), container("Y", "")],
    [container("X", "d", sealed: at_broker)],
  )
  expect summary(make(orders_for("a b c d", slipped: each("", "d")), shown)) == "X: d, Y: a b"
}

test "a set that's sealed in is taken off any other container" {
  shown = agreed([container("X", "a", sealed: true), container("Y", "a b")])
  expect summary(make(orders_for("a b"), shown)) == "X: a, Y: b"
}

test "a set that's split between open containers is brought together" {
  parts = cartons_of("a")
  shown = agreed([
    Booked { ..container("X", ""), cartons: [parts[0]] },
    Booked { ..container("Y", ""), cartons: [parts[1]] },
  ])
  expect make(orders_for("a"), shown).containers.map(each => each.cartons) == [[], parts]
}

test "an overloaded container loses the set that's due last" {
  expect summary(make(orders_for("a b c"), agreed([container("X", "c b a")]))) == "X: a b"
}

test "a sealed container that the servers differ about, or that was dropped, blocks the plan" {
  wanted = orders_for("a b")
  expect obstacles(wanted, records_of([container("X", "a", sealed: true)], [container("X", "b")]))
    == ["X has different cartons at the carrier and at the broker"]
  expect obstacles(wanted, records_of([container("Y", "")], [container("X", "a", sealed: true)]))
    == ["X has 0 cartons at the carrier, and 2 at the broker"]
}

test "a sealed container that breaks a rule blocks the plan" {
  wanted = orders_for("a b c")
  expect obstacles(wanted, agreed([container("X", "a b c", sealed: true)]))
    == ["X holds 90 kg and 3 m3, but takes only 100 kg and 2 m3"]

  half = Booked { ..container("X", "", sealed: true), cartons: [cartons_of("a")[0]] }
  expect obstacles(wanted, agreed([half])) == ["X doesn't have exactly one of each carton of set a"]
}

test "a set that the file doesn't know blocks the plan, at either server" {
  (booked, listed) = each(("z", ""), ("", "z"), ("z", "z"))
  expect obstacles(orders_for("a"), records_of([container("X", booked)], [container("X", listed)]))
    == ["set z is in X, but not in the shipment file"]
}

test "each set goes to a container for its port, even while an earlier one waits at another" {
  shown = agreed([container("X", "d a", port: "Hamburg"), container("Y", "b", port: "Brest")])
  expect summary(make(orders_with_ports("a b c d", for_brest: "d"), shown)) == "X: a b, Y: d"
}

test "a set that comes out of another port's container has no preference for having been aboard" {
  var wanted = orders_with_ports("a b c")
  for _, edit set in wanted.sets { set.due = samples.march(10) }

  hamburg = container("X", "", port: "Hamburg")
  expect summary(make(wanted, agreed([hamburg, container("Y", "c", port: "Brest")])))
    == "X: a b, Y: "
  expect summary(make(wanted, agreed([container("X", "c", port: "Hamburg")]))) == "X: a c"
}

test "a set that's sealed in for another port stays there, and takes no room at its own" {
  shown =
    agreed([container("X", "a", sealed: true, port: "Brest"), container("Y", "", port: "Hamburg")])
  expect summary(make(orders_with_ports("a b c"), shown)) == "X: a, Y: b c"
}

table Id {
  a
  b
  c
  d
  e
  f
}

test "whatever the records hold, a plan keeps the seals, and leaves out no set that it could take" (
  drawn: [(List<Id>, Bool); 3],
  slipped: List<Id>,
) {
  var containers = List<Booked>()
  for at, (ids, sealed) in drawn {
    containers.push(container("C{at}", ids.map(id => "{id.name}").join(" "), sealed))
  }

  wanted = orders_for("a b c d e f", slipped.map(id => "{id.name}").join(" "))
  planned = make(wanted, agreed(containers)) catch _ {
    // Only sealed containers can be at fault here.
    sealed = containers.filter(each => each.sealed)
    parts = sealed.flat_map(each => each.cartons)
    expect sealed.any(each => each.cartons.size > 4) or parts.size > 2 * set_ids(parts).size
    return
  }

  // All the sets are alike, so the open containers get the first that are made, two to each.
  sealed_in = containers.filter(each => each.sealed).flat_map(each => set_ids(each.cartons))
  waiting = wanted.sets.keys().filter(id => wanted.sets[id].ready is none and not sealed_in.has(id))
  open = planned.containers.filter(each => not each.sealed)
  expect open.flat_map(each => set_ids(each.cartons)).sorted() == waiting.first_items(2 * open.size)
  expect planned.containers.filter(each => each.sealed) == containers.filter(each => each.sealed)
}

test "a drawn shipment gets a plan that keeps the rules, unless a person is needed" (
  shipment: Shipment,
) {
  (wanted, shown) = (shipment.orders(), shipment.records())
  planned = make(wanted, shown) catch _ {
    expect model.is_blocked(wanted, shown)
    return
  }

  expect not model.is_blocked(wanted, shown)
  model.expect_good_plan(wanted, shown, planned)
}

test "the others get the room that they would if a cancelled set had missed the cutoff" (
  shipment: Shipment,
) {
  (wanted, shown) = (shipment.orders(), shipment.records())
  if model.is_blocked(wanted, shown) { return }

  var slipped = copy wanted
  for _, edit set in slipped.sets {
    if set.is_cancelled { set.ready = samples.march(31) }
    set.is_cancelled = false
  }

  expect make(wanted, shown) == make(slipped, shown)
}

// Returns one port's sets and open containers as a booking of their own, which has no ports.
fn booking_for(port: Text?, wanted: Orders, shown: Records) -> (Orders, Records) {
  var sets = Map<Text, FurnitureSet>(), open = List<Booked>()
  for id, set in wanted.sets {
    is_sealed = shown.booking.containers.any(
      each => shown.is_sealed(each.number) and each.cartons.any(one => one.set == id)
    )
    if set.port == port and not is_sealed { sets[id] = FurnitureSet { ..set, port: none } }
  }

  for each in shown.booking.containers {
    goes_to: Text? = wanted.reroutes.get(each.number) else each.port
    if goes_to != port or shown.is_sealed(each.number) { continue }
    open.push(Booked { ..each, cartons: each.cartons.filter(one => sets.has(one.set)), port: none })
  }

  var alone = agreed(open)
  alone.booking.cutoff = shown.booking.cutoff
  (Orders { booking: wanted.booking, sets }, alone)
}

test "each port of a drawn shipment is planned as if it were the whole booking" (
  shipment: Shipment,
) {
  (wanted, shown) = (shipment.orders(), shipment.records())
  if model.is_blocked(wanted, shown) { return }

  open = make(wanted, shown).containers.filter(each => not shown.is_sealed(each.number))
  for port, containers in open.group_by(each => each.port) {
    (its_sets, its_records) = booking_for(port, wanted, shown)
    expect containers.map(each => Booked { ..each, port: none })
      == make(its_sets, its_records).containers
  }
}
