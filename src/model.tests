// The rules of NOTES.md, written plainly and with none of the program's helpers, for the tests that
// draw their shipments.
import ./cargo { Carton }
import ./orders { FurnitureSet, Orders }
import ./records { Booked, Booking, Party, Records }

fn is_sealed(shown: Records, number: Str) -> Bool {
  shown.booking.containers.any(each => each.sealed and each.number == number)
    or shown.list.containers.any(each => each.sealed and each.number == number)
}

fn numbers(shown: Records) -> List<Text> {
  shown.booking.containers.map(each => each.number) + shown.list.containers.map(each => each.number)
}

fn booked_in(shown: Records, number: Str) -> List<Carton> {
  shown.booking.containers.filter(each => each.number == number).flat_map(each => each.cartons)
}

fn listed_in(shown: Records, number: Str) -> List<Carton> {
  shown.list.containers.filter(each => each.number == number).flat_map(each => each.cartons)
}

fn port_at(shown: Records, party: Party, number: Str) -> Text? {
  match party {
    :carrier => shown.booking.containers.first_where(each => each.number == number)?.port
    :broker => shown.list.containers.first_where(each => each.number == number)?.port
  }
}

fn agree(shown: Records, number: Str) -> Bool {
  (booked, listed) = (booked_in(shown, number), listed_in(shown, number))
  (booked + listed).is_empty()
    or (are_alike(booked, listed)
      and port_at(shown, :carrier, number) == port_at(shown, :broker, number))
}

pub fn are_alike(these: [Carton], those: [Carton]) -> Bool {
  (these + those).all(one => these.count(each => each == one) == those.count(each => each == one))
}

fn fits(cartons: [Carton], container: Booked) -> Bool {
  cartons.sum(each => each.kg) <= container.max_kg
    and cartons.sum(each => each.m3) <= container.max_m3
}

fn fits_by_the_file(container: Booked, wanted: Orders) -> Bool {
  here = wanted.sets.values().filter(set => container.cartons.any(each => each.set == set.id))
  fits(here.flat_map(set => set.cartons), container)
}

// Whether each set that these containers have any of is whole, and in just one of them.
fn are_well_loaded(containers: [Booked], wanted: Orders) -> Bool {
  aboard = containers.flat_map(each => each.cartons)
  containers.all(container => fits_by_the_file(container, wanted))
    and containers.all(
      container => fits(container.cartons, container) and container.cartons.all(one => {
        set = wanted.sets.get(one.set) else return false
        here = container.cartons.filter(each => each.set == set.id).map(each => each.number)
        here.sorted() == set.cartons.map(each => each.number)
          and aboard.count(each => each.set == set.id) == here.size
      })
    )
}

fn is_late(set: FurnitureSet, booking: Booking) -> Bool {
  set.ready is some(ready) and ready > booking.cutoff
}

pub fn is_aboard(set: FurnitureSet, booking: Booking) -> Bool {
  booking.containers.any(container => container.cartons.any(each => each.set == set.id))
}

fn has_bad_route(wanted: Orders, shown: Records) -> Bool {
  booked = shown.booking.containers
  booked.any(each => if wanted.has_ports { each.port is none } else { each.port is not none })
    or wanted.reroutes.any((number, port) => {
      not booked.any(each => each.number == number)
        or (is_sealed(shown, number) and port_at(shown, :carrier, number) != port)
    })
    or booked.any(each => {
      port: Text? = wanted.reroutes.get(each.number) else each.port
      not is_sealed(shown, each.number) and wanted.spellings.values().any(files => {
        port is some(name) and name != files and name.equals_no_case_ascii(files)
      })
    })
}

// Whether a person has to settle something before there can be a plan.
pub fn is_blocked(wanted: Orders, shown: Records) -> Bool {
  sealed = shown.booking.containers.filter(each => is_sealed(shown, each.number))
  not are_well_loaded(sealed, wanted)
    or has_bad_route(wanted, shown)
    or numbers(shown).any(number => {
      (booked, listed) = (booked_in(shown, number), listed_in(shown, number))
      (is_sealed(shown, number) and not agree(shown, number))
        or (booked + listed).any(each => not wanted.sets.has(each.set))
    })
}

pub fn is_ready(wanted: Orders, shown: Records) -> Bool {
  open = shown.booking.containers.filter(each => not is_sealed(shown, each.number))
  numbers(shown).all(number => agree(shown, number))
    and not has_bad_route(wanted, shown)
    and are_well_loaded(shown.booking.containers, wanted)
    and open.all(each => each.cartons.all(one => not is_late(wanted.sets[one.set], shown.booking)))
    and open.all(each => each.cartons.all(one => not wanted.sets[one.set].is_cancelled))
    and open.all(each => each.cartons.all(one => wanted.sets[one.set].port == each.port))
    and shown.booking.containers.any(each => not each.cartons.is_empty())
}

// Checks a booking that was planned from `shown` against rules 1, 2, 3, 7, 9, 10 and 11.
pub fn expect_good_plan(wanted: Orders, shown: Records, planned: Booking) {
  expect are_well_loaded(planned.containers, wanted)
  expect planned.containers.size == shown.booking.containers.size

  waiting = wanted.sets.values().filter(set => not is_aboard(set, planned) and not set.is_cancelled)
  for at, container in planned.containers {
    earlier = shown.booking.containers[at]
    port: Text? = wanted.reroutes.get(earlier.number) else earlier.port
    expect container == Booked { ..earlier, cartons: container.cartons, port }
    if is_sealed(shown, container.number) {
      expect container == earlier
      continue
    }

    for carton in container.cartons {
      set = wanted.sets[carton.set]
      expect set.cartons.has(carton) and not is_late(set, planned) and set.port == port
      expect not set.is_cancelled
    }

    for set in waiting.filter(set => not is_late(set, planned) and set.port == port) {
      as_urgent = container.cartons.filter(carton => wanted.sets[carton.set].due <= set.due)
      expect not fits(as_urgent + set.cartons, container)
    }
  }
}

// Whether each container has the port that it had, and the cartons, in any order.
pub fn is_unchanged(now: Booking, earlier: Booking) -> Bool {
  now.containers.size == earlier.containers.size and now.containers.all(container => {
    earlier.containers.any(
      each => each.number == container.number
        and each.port == container.port
        and are_alike(each.cartons, container.cartons)
    )
  })
}

// Whether the carrier has, in each container, the sets that it had or those that the broker has.
pub fn has_no_move_of_its_own(now: Records, earlier: Records) -> Bool {
  now.booking.containers.all(container => {
    [booked_in(earlier, container.number), listed_in(now, container.number)].any(cartons => {
      cartons.map(each => each.set).sorted() == container.cartons.map(each => each.set).sorted()
    })
  })
}

// Follows which containers hold what an amendment of ours put there, by watching the records.
// `innocent` has what each held at first, what someone else wrote, and what the servers agreed on.
pub type Blame { innocent: Map<(Party, Text), List<Held>> = Map() }

data Held { cartons: List<Carton>, port: Text? }

fn held(shown: Records, party: Party, number: Str) -> Held {
  cartons = if party is :carrier { booked_in(shown, number) } else { listed_in(shown, number) }

  // The broker may delete an empty container, and its port with it.
  is_deleted = party is :broker and cartons.is_empty()
  Held { cartons, port: if is_deleted { none } else { port_at(shown, party, number) } }
}

pub fn Blame.new(shown: Records) -> Blame {
  var blame = Blame {}
  for number in numbers(shown) {
    for party in Party.all { blame.absolve(shown, party, number) }
  }

  blame
}

pub fn Blame.absolve(edit self, shown: Records, party: Party, number: Str) {
  @innocent.get_or_insert((party, copy number), []).push(held(shown, party, number))
}

pub fn Blame.absolve_where_agreed(edit self, shown: Records) {
  for number in numbers(shown) {
    if not agree(shown, number) { continue }
    for party in Party.all { @absolve(shown, party, number) }
  }
}

// Returns the booked containers that the servers differ about, and that we've changed at this one.
pub fn Blame.set_apart(self, shown: Records, party: Party) -> List<Text> {
  shown.booking.containers.map(each => each.number).filter(number => {
    now = held(shown, party, number)
    not agree(shown, number) and not @innocent[(party, number)].any(each => {
      are_alike(each.cartons, now.cartons) and each.port == now.port
    })
  })
}

// Checks that a printed report warns of just those sealed sets that aren't as the file has them.
pub fn expect_warnings(wanted: Orders, shown: Records, report: Str) {
  var expected = List<Text>()
  for container in shown.booking.containers.filter(each => is_sealed(shown, each.number)) {
    var resold = List<Text>(), repacked = List<Text>(), redirected = List<Text>()
    var cancelled = List<Text>()
    for id, set in wanted.sets {
      here = container.cartons.filter(each => each.set == id)
      if here.is_empty() { continue }
      if here.any(each => each.buyer != set.buyer) { resold.push(id) }
      if set.is_cancelled { cancelled.push(id) }
      if set.port != container.port { redirected.push(id) }
      if not are_alike(here.map(each => Carton { ..each, buyer: set.buyer }), set.cartons) {
        repacked.push(id)
      }
    }

    start = "Warning: {container.number} is sealed, and the file gives"
    if not resold.is_empty() {
      expected.push("{start} another buyer for {resold.join(", ")}.")
    }

    if not repacked.is_empty() {
      expected.push("{start} other cartons for {repacked.join(", ")}.")
    }

    if not cancelled.is_empty() {
      ids = cancelled.join(", ")
      expected.push(
        "Warning: {container.number} is sealed, and the file cancels {ids}, which will ship anyway."
      )
    }

    if not redirected.is_empty() {
      expected.push("{start} another port for {redirected.join(", ")}.")
    }
  }

  expect report.lines().filter(line => line.starts_with("Warning")).join("\n")
    == expected.join("\n")
}

// Checks that a printed report promises for later just the sets that aren't aboard or cancelled.
pub fn expect_later_deliveries(wanted: Orders, booking: Booking, report: Str) {
  var printed = List<(Text, Text)>()
  for section in report.split_text("\n\n") {
    (buyer, some(_)) = section.cut_text(" will receive ") else continue

    // The rows follow the buyer's line and the headings.
    rows = section.lines()[2..]
    expect section.starts_with("{buyer} will receive {rows.size} set")
    for row in rows { printed.push((buyer, row.trim().cut(' ').0)) }
  }

  left = wanted.sets.values().filter(set => not is_aboard(set, booking) and not set.is_cancelled)
  expect printed.sorted() == left.map(set => ("{set.buyer}", "{set.id}")).sorted()
}

// Checks a printed report's cancellations, for a run that began with `found` and left `booking`.
pub fn expect_cancellations(wanted: Orders, found: Records, booking: Booking, report: Str) {
  var expected = List<Text>()
  for id, set in wanted.sets {
    if not set.is_cancelled or is_aboard(set, booking) { continue }
    had_it = found.list.containers.filter(each => each.cartons.any(one => one.set == id))
    place = if had_it.is_empty() {
      ""
    } else {
      ", taken off " + had_it.map(each => each.number).join(", ")
    }

    expected.push("Cancelled: {id} for {set.buyer}{place}.")
  }

  expect report.lines().filter(line => line.starts_with("Cancelled")).join("\n")
    == expected.join("\n")
}

// Checks a printed report against rule 6, by its text alone.
pub fn expect_each_set_once(wanted: Orders, report: Str) {
  for id, _ in wanted.sets {
    expect report.count("\n  {id} ") + report.count("\nCancelled: {id} ") == 1
  }
}
