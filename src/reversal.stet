// Decides how far back a reversal takes the carrier, and what the journal has to keep for that.
import ./journal { Entry, Route }
import ./records {
  Booking, Contents, Records, has_port, held_in, port_given, port_in, to_change, with_ports,
}
import ./standing

// Returns the entry to save before sending `target`.
pub fn next_entry(earlier: Entry?, found: Records, target: [Contents]) -> Entry {
  // No plan is forgotten that a server may have received.
  claim result.sent.has(copy target)
  claim if earlier is some(entry) {
    every plan in entry.sent { result.sent.has(plan) }
  }

  // A reversal restores what this run found at the carrier, unless an unfinished run put it there.
  claim match earlier {
    none => is_carriers_record(result.original, found)
    some(entry) => is_original_after(result.original, entry, found)
  }

  // It has a port for each container that has one now, since an amendment can't take one away.
  claim every container in found.booking.containers {
    container.port is none or port_given(result.original, container.number) is not none
  }

  // Each of those is one that the carrier has shown, and no other is ever recorded as one.
  claim every container in found.booking.containers {
    port = port_given(result.original, container.number)
    port is none
      or port == container.port
      or (earlier is some(entry) and has_seen(entry, container.number, port))
  }

  claim every route in result.routes {
    found.booking.port_of(route.number) == route.port
      or (earlier is some(entry) and entry.routes.has(route))
  }

  listed = found.list.contents()
  var named_at_broker = to_change(:broker, listed, target)
  entry = earlier else return Entry {
    original: found.booking.contents(),
    sent: [copy target],
    named_at_broker,
    original_list: listed,
  }

  original = original_after(entry, found)

  var sent = entry.sent
  sent.push_unique(copy target)
  for number in entry.named_at_broker { named_at_broker.push_unique(number) }

  var routes = found.booking.containers.map(each => Route { number: each.number, port: each.port })
  if is_at_carrier(entry, found.booking) {
    for route in entry.routes { routes.push_unique(route) }
  }

  Entry {
    original,
    sent,
    stranded: stranded_in(original, entry, found),
    named_at_broker,
    // The older list is kept, so that later runs see someone else's change too.
    original_list: if is_overwritten(entry, found) { entry.original_list } else { listed },
    routes,
  }
}

// If the carrier shows a plan of ours, a reversal has to undo the run that sent it too, but no plan
// that the broker has taken, or may have. Whatever else it shows is someone else's work, and stays.
fn original_after(entry: Entry, found: Records) -> List<Contents> {
  claim is_original_after(result, entry, found)
  claim has_seen_ports(entry, result, found.booking)

  booked = found.booking.contents()
  if not is_at_carrier(entry, found.booking) or is_overwritten(entry, found) { return booked }

  // The plan is restored, and not the broker's list, whose ports may not be the carrier's.
  first = entry.first_contents(found.booking)
  taken = last_taken(entry, found) else return first
  with_ports(taken, first)
}

// Whether the carrier shows one of our plans.
fn is_at_carrier(entry: Entry, booking: Booking) -> Bool {
  claim result == any plan in entry.sent { is_shown(entry, plan, booking) }

  first = entry.first_contents(booking)
  entry.sent.any(plan => booking.holds(with_ports(plan, first)))
}

// Whether the carrier has shown each port that the plan gives a booked container. If not, it never
// took the plan, so the broker was never asked, whatever it shows.
fn has_known_ports(entry: Entry, plan: [Contents], booking: Booking) -> Bool {
  claim result == has_seen_ports(entry, plan, booking)

  booking.containers.all(each => {
    port = port_in(plan, each.number)
    port is none
      or port == each.port
      or port == port_in(entry.original, each.number)
      or entry.routes.has(Route { number: each.number, port })
  })
}

// Returns the latest of our plans that the broker shows. Only the containers that were named count,
// since a change to any other says nothing about our amendments.
fn last_taken(entry: Entry, found: Records) -> List<Contents>? {
  claim if result is some(plan) { entry.sent.has(plan) and is_taken(entry, plan, found) }
  claim if entry.is_sound() and result is none {
    every plan in entry.sent { not is_taken(entry, plan, found) }
  }

  (listed, named) = (found.list.contents(), entry.named_at_either())
  entry.sent.last_where(plan => {
    has_known_ports(entry, plan, found.booking)
      and not to_change(:broker, listed, plan).any(number => named.has(number))
  })
}

// Whether someone else's change at the broker hides whether it made one of our amendments.
pub fn is_overwritten(entry: Entry, found: Records) -> Bool {
  claim if entry.is_sound() {
    result
      == (not is_listed_as_before(entry, found)
        and every plan in entry.sent { not is_taken(entry, plan, found) })
  }

  named = entry.named_at_either()
  entry.changed_at_broker(found).any(number => named.has(number))
    and last_taken(entry, found) is none
}

// Returns the containers that an unfinished run amended, and that going back to `original` leaves
// neither as they were before that run nor as the broker has them.
fn stranded_in(original: [Contents], entry: Entry, found: Records) -> List<Text> {
  unrestored = standing.unrestored_in(entry, original)
  to_change(:broker, found.list.contents(), original).filter(number => {
    found.booking.containers.any(container => container.number == number) and unrestored.has(number)
  })
}

// ## Terms for claims

// If an unfinished run put the carrier as it is, the original is a plan of ours that the broker
// shows. It's only that run's original if the broker still has each named container as it did.
spec fn is_original_after(original: [Contents], entry: Entry, found: Records) -> Bool {
  if entry.is_sound() {
    if not any plan in entry.sent { is_shown(entry, plan, found.booking) } {
      is_carriers_record(original, found)
    } else if any plan in entry.sent { is_taken(entry, plan, found) } {
      any plan in entry.sent {
        is_taken(entry, plan, found) and is_copy_of(entry, plan, found.booking, original)
      }
    } else if is_listed_as_before(entry, found) {
      is_copy_of(entry, entry.original, found.booking, original)
    } else {
      is_carriers_record(original, found)
    }
  }
}

spec fn is_carriers_record(contents: [Contents], found: Records) -> Bool {
  every number: Text {
    held_in(contents, number) == found.booking.held(number)
      and port_given(contents, number) == found.booking.port_of(number)
  }
}

// The port that a container has with this plan. If the plan gives it none, it has the one that it
// had at first, and if the journal doesn't have that either, the one that it has now.
spec fn port_with(entry: Entry, plan: [Contents], booking: Booking, number: Text) -> Text? {
  port_given(plan, number) else port_given(entry.original, number) else booking.port_of(number)
}

spec fn is_shown(entry: Entry, plan: [Contents], booking: Booking) -> Bool {
  every each in booking.containers {
    is_permutation(each.cartons, held_in(plan, each.number))
      and has_port(:carrier, each.cartons, each.port, port_with(entry, plan, booking, each.number))
  }
}

spec fn is_copy_of(entry: Entry, plan: [Contents], booking: Booking, contents: [Contents]) -> Bool {
  every number: Text {
    held_in(contents, number) == held_in(plan, number)
      and port_given(contents, number) == port_with(entry, plan, booking, number)
  }
}

spec fn has_seen(entry: Entry, number: Text, port: Text?) -> Bool {
  port == port_given(entry.original, number)
    or any route in entry.routes { route.number == number and route.port == port }
}

spec fn has_seen_ports(entry: Entry, plan: [Contents], booking: Booking) -> Bool {
  every container in booking.containers {
    port = port_given(plan, container.number)
    port is none or port == container.port or has_seen(entry, container.number, port)
  }
}

spec fn is_taken(entry: Entry, plan: [Contents], found: Records) -> Bool {
  has_seen_ports(entry, plan, found.booking) and every number: Text {
    if entry.names(number) { found.meets(:broker, plan, number) }
  }
}

spec fn is_listed_as_before(entry: Entry, found: Records) -> Bool {
  every number: Text {
    if entry.names(number) { entry.was_listed(found, number) }
  }
}
