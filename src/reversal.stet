// Decides how far back a reversal takes the carrier, and what the journal has to keep for that.
import ./journal { Entry, PastRuns, Route }
import ./records {
  Booking, Contents, Party, Records, has_port, held_in, port_given, port_in, to_change, with_ports,
}
import ./standing

pub data RestorePoint {
  // What the carrier is taken back to.
  contents: List<Contents>,
  // The containers where that may still include a part of an unfinished run's plan.
  stranded: List<Text> = [],
  // Whether someone else has changed either record since an unfinished run, so that it's no longer
  // known what became of that run's amendment there.
  is_booking_overwritten: Bool = false,
  is_list_overwritten: Bool = false,
}

// Returns the server whose record is given as the reason that containers are stranded.
pub fn RestorePoint.overwritten_at(self) -> Party {
  if @is_list_overwritten { :broker } else { :carrier }
}

// If the carrier shows a plan of ours, a reversal has to undo the run that sent it too, but no plan
// that the broker has taken, or may have. Whatever else it shows is someone else's work, and stays.
pub fn restore_point(past: PastRuns, found: Records) -> RestorePoint {
  claim is_restore_point(result.contents, past, found)
  claim has_the_carriers_ports(result.contents, past, found.booking)

  :unfinished(entry) = past else return RestorePoint { contents: found.booking.contents() }
  is_booking_overwritten = not is_at_carrier(entry, found.booking)
  is_list_overwritten = is_overwritten_at_broker(entry, found)
  contents = if is_booking_overwritten or is_list_overwritten {
    found.booking.contents()
  } else if last_taken(entry, found) is some(plan) {
    // The plan is restored, and not the broker's list, whose ports may not be the carrier's.
    with_ports(plan, entry.first_booking(found.booking))
  } else {
    entry.first_booking(found.booking)
  }

  stranded = stranded_in(contents, entry, found)
  RestorePoint { contents, stranded, is_booking_overwritten, is_list_overwritten }
}

// Returns the entry to save before sending `target`.
pub fn next_entry(past: PastRuns, found: Records, target: [Contents]) -> Entry {
  // No plan is forgotten that a server may have received.
  claim result.sent.has(copy target)
  claim if past is :unfinished(entry) {
    every plan in entry.sent { result.sent.has(plan) }
  }

  // It keeps what a reversal would restore now.
  claim is_restore_point(result.original, past, found)
  claim has_the_carriers_ports(result.original, past, found.booking)

  // No port is recorded as the carrier's unless the carrier has shown it.
  claim every route in result.routes {
    found.booking.port_of(route.number) == route.port
      or (past is :unfinished(entry) and entry.routes.has(route))
  }

  RestorePoint { contents, stranded, is_booking_overwritten, is_list_overwritten } =
    restore_point(past, found)
  listed = found.list.contents()
  var next = Entry {
    original: contents,
    sent: [copy target],
    stranded,
    named_at_broker: to_change(:broker, listed, target),
    original_list: listed,
  }

  if past is :finished { return next }
  next.routes = found.booking.containers.map(each => Route { number: each.number, port: each.port })

  :unfinished(entry) = past else return next
  next.sent = entry.sent
  next.sent.push_unique(copy target)
  for number in entry.named_at_broker { next.named_at_broker.push_unique(number) }
  if not is_booking_overwritten {
    for route in entry.routes { next.routes.push_unique(route) }
  }

  // The older list is kept, so that later runs see someone else's change too.
  if is_list_overwritten { next.original_list = entry.original_list }

  next
}

// Whether the carrier shows one of our plans.
fn is_at_carrier(entry: Entry, booking: Booking) -> Bool {
  claim result == any plan in entry.sent { is_shown(entry, plan, booking) }

  first = entry.first_booking(booking)
  entry.sent.any(plan => booking.holds(with_ports(plan, first)))
}

// Whether the carrier has shown each port that the plan gives a booked container. If not, it never
// took the plan, so the broker was never asked, whatever it shows.
fn has_known_ports(entry: Entry, plan: [Contents], booking: Booking) -> Bool {
  claim result == has_seen_ports(entry, plan, booking)

  booking.containers.all(each => {
    port = port_in(plan, each.number)
    port is none
      or port == each.port
      or port == port_in(entry.original, each.number)
      or entry.routes.has(Route { number: each.number, port })
  })
}

// Returns the latest of our plans that the broker shows. Only the containers that were named count,
// since a change to any other says nothing about our amendments.
fn last_taken(entry: Entry, found: Records) -> List<Contents>? {
  claim if result is some(plan) { entry.sent.has(plan) and is_taken(entry, plan, found) }
  claim if entry.is_sound() and result is none {
    every plan in entry.sent { not is_taken(entry, plan, found) }
  }

  (listed, named) = (found.list.contents(), entry.named_at_either())
  entry.sent.last_where(plan => {
    has_known_ports(entry, plan, found.booking)
      and not to_change(:broker, listed, plan).any(number => named.has(number))
  })
}

// Whether someone else's change at the broker hides whether it made one of our amendments.
fn is_overwritten_at_broker(entry: Entry, found: Records) -> Bool {
  claim if entry.is_sound() {
    result
      == (not is_listed_as_before(entry, found)
        and every plan in entry.sent { not is_taken(entry, plan, found) })
  }

  named = entry.named_at_either()
  entry.changed_at_broker(found).any(number => named.has(number))
    and last_taken(entry, found) is none
}

// Returns the containers that an unfinished run amended, and that going back to `original` leaves
// neither as they were before that run nor as the broker has them.
fn stranded_in(original: [Contents], entry: Entry, found: Records) -> List<Text> {
  unrestored = standing.unrestored_in(entry, original)
  to_change(:broker, found.list.contents(), original).filter(number => {
    found.booking.containers.any(container => container.number == number) and unrestored.has(number)
  })
}

// ## Terms for claims

// A reversal restores what this run found at the carrier, unless an unfinished run put it there.
spec fn is_restore_point(contents: [Contents], past: PastRuns, found: Records) -> Bool {
  match past {
    :finished | :refused => is_carriers_record(contents, found)
    :unfinished(entry) => is_original_after(contents, entry, found)
  }
}

// There's a port for each container that has one now, since an amendment can't take one away. Each
// of those is one that the carrier has shown.
spec fn has_the_carriers_ports(contents: [Contents], past: PastRuns, booking: Booking) -> Bool {
  every container in booking.containers {
    port = port_given(contents, container.number)
    port == container.port
      or (port is not none
        and past is :unfinished(entry)
        and has_seen(entry, container.number, port))
  }
}

// If an unfinished run put the carrier as it is, the original is a plan of ours that the broker
// shows. It's only that run's original if the broker still has each named container as it did.
spec fn is_original_after(original: [Contents], entry: Entry, found: Records) -> Bool {
  if entry.is_sound() {
    if not any plan in entry.sent { is_shown(entry, plan, found.booking) } {
      is_carriers_record(original, found)
    } else if any plan in entry.sent { is_taken(entry, plan, found) } {
      any plan in entry.sent {
        is_taken(entry, plan, found) and is_copy_of(entry, plan, found.booking, original)
      }
    } else if is_listed_as_before(entry, found) {
      is_copy_of(entry, entry.original, found.booking, original)
    } else {
      is_carriers_record(original, found)
    }
  }
}

spec fn is_carriers_record(contents: [Contents], found: Records) -> Bool {
  every number: Text {
    held_in(contents, number) == found.booking.held(number)
      and port_given(contents, number) == found.booking.port_of(number)
  }
}

// The port that a container has with this plan. If the plan gives it none, it has the one that it
// had at first, and if the journal doesn't have that either, the one that it has now.
spec fn port_with(entry: Entry, plan: [Contents], booking: Booking, number: Text) -> Text? {
  port_given(plan, number) else port_given(entry.original, number) else booking.port_of(number)
}

spec fn is_shown(entry: Entry, plan: [Contents], booking: Booking) -> Bool {
  every each in booking.containers {
    is_permutation(each.cartons, held_in(plan, each.number))
      and has_port(:carrier, each.cartons, each.port, port_with(entry, plan, booking, each.number))
  }
}

spec fn is_copy_of(entry: Entry, plan: [Contents], booking: Booking, contents: [Contents]) -> Bool {
  every number: Text {
    held_in(contents, number) == held_in(plan, number)
      and port_given(contents, number) == port_with(entry, plan, booking, number)
  }
}

spec fn has_seen(entry: Entry, number: Text, port: Text?) -> Bool {
  port == port_given(entry.original, number)
    or any route in entry.routes { route.number == number and route.port == port }
}

spec fn has_seen_ports(entry: Entry, plan: [Contents], booking: Booking) -> Bool {
  every container in booking.containers {
    port = port_given(plan, container.number)
    port is none or port == container.port or has_seen(entry, container.number, port)
  }
}

spec fn is_taken(entry: Entry, plan: [Contents], found: Records) -> Bool {
  has_seen_ports(entry, plan, found.booking) and every number: Text {
    if entry.names(number) { found.meets(:broker, plan, number) }
  }
}

spec fn is_listed_as_before(entry: Entry, found: Records) -> Bool {
  every number: Text {
    if entry.names(number) { entry.was_listed(found, number) }
  }
}
