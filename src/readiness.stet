// Decides whether a shipment is ready, from what the two servers show. It knows nothing of how the
// sets were packed, so it also serves to check a plan.
import time
import ./cargo { Carton, Limit, Load, set_ids }
import ./orders { FurnitureSet, Orders }
import ./records { Booked, Booking, Records, cartons_in, differences, held_in }

pub type Fault =
  | records_differ(container: Text, booked: Int, listed: Int)
  | overloaded(container: Text, load: Load, limit: Limit)
  | split_set(container: Text, set: Text)
  | repeated_set(container: Text, set: Text)
  | unknown_set(container: Text, set: Text)
  | unmade_set(container: Text, set: Text)
  | nothing_aboard

pub fn Fault.message(self) -> Text {
  match self {
    :records_differ(container, booked, listed) if booked == listed =>
      "{container} has different cartons at the carrier and at the broker"
    :records_differ(container, booked, listed) => "{container} has {booked.with_noun("carton", "cartons")} at the carrier, and {listed} at the broker"
    :overloaded(container, load, limit) =>
      "{container} holds {load.text()}, but takes only {Load { kg: limit.kg, m3: limit.m3 }.text()}"
    :split_set(container, set) => "{container} doesn't have exactly one of each carton of set {set}"
    :repeated_set(container, set) => "set {set} is in {container}, and in another container too"
    :unknown_set(container, set) => "set {set} is in {container}, but not in the shipment file"
    :unmade_set(container, set) => "set {set} is in {container}, but won't be made by the cutoff"
    :nothing_aboard => "no set is aboard"
  }
}

// Each container that has cartons at either server has the same number of them at the other.
pub spec fn counts_are_identical(shown: Records) -> Bool {
  (every booked in shown.booking.containers {
    booked.cartons.size == 0 or any listed in shown.list.containers {
      listed.number == booked.number and listed.cartons.size == booked.cartons.size
    }
  })
    and (every listed in shown.list.containers {
      listed.cartons.size == 0 or any booked in shown.booking.containers {
        booked.number == listed.number and booked.cartons.size == listed.cartons.size
      }
    })
}

pub spec fn is_within_limits(container: Booked) -> Bool {
  container.cartons.sum(carton => carton.kg) <= container.max_kg
    and container.cartons.sum(carton => carton.m3) <= container.max_m3
}

// Wherever one of a set's cartons is, all of them are.
pub spec fn has_whole_sets(container: Booked, wanted: Orders) -> Bool {
  every carton in container.cartons {
    wanted.sets.get(carton.set) is some(set) and every part in set.cartons {
      any other in container.cartons { other.set == carton.set and other.number == part.number }
    }
  }
}

pub spec fn is_fit_to_travel(booking: Booking, wanted: Orders) -> Bool {
  every container in booking.containers {
    is_within_limits(container) and has_whole_sets(container, wanted)
  }
}

// The shipment is ready if this finds nothing.
pub fn faults(wanted: Orders, shown: Records) -> List<Fault> {
  claim if result.is_empty() { counts_are_identical(shown) }
  claim if result.is_empty() { is_fit_to_travel(shown.booking, wanted) }

  var found = disagreements(shown) + loading_faults(wanted, shown)
  if shown.booking.containers.all(container => container.cartons.is_empty()) {
    found.push(:nothing_aboard)
  }

  found
}

// Returns the faults that no amendment may mend: those of sealed containers, and sets that the file
// doesn't know, which would otherwise vanish from the records without a word.
pub fn obstacles(wanted: Orders, shown: Records) -> List<Fault> {
  var found = disagreements(shown).filter(fault => {
    fault is :records_differ(number, _, _) and shown.is_sealed(number)
  })

  sealed = shown.booking.containers.filter(container => shown.is_sealed(container.number))
  found.append(loading_faults(wanted, Records {
    ..shown,
    booking: Booking { ..shown.booking, containers: sealed },
  }))

  for container in shown.booking.contents() + shown.list.contents() {
    for id in set_ids(container.cartons) {
      if not wanted.sets.has(id) { found.push_unique(:unknown_set(container.number, id)) }
    }
  }

  found
}

fn disagreements(shown: Records) -> List<Fault> {
  claim if result.is_empty() { counts_are_identical(shown) }

  booked = shown.booking.contents()
  listed = shown.list.contents()
  prove every each in shown.booking.containers { held_in(booked, each.number) == each.cartons }
  prove every each in shown.list.containers { held_in(listed, each.number) == each.cartons }
  differences(booked, listed).map(number => {
    Fault.records_differ(number, cartons_in(booked, number).size, cartons_in(listed, number).size)
  })
}

// Checks how the carrier's containers are loaded.
pub fn loading_faults(wanted: Orders, shown: Records) -> List<Fault> {
  claim if result.is_empty() { is_fit_to_travel(shown.booking, wanted) }

  var found = List<Fault>()
  for at, container in shown.booking.containers {
    invariant if found.is_empty() {
      every done in shown.booking.containers[..at] {
        is_within_limits(done) and has_whole_sets(done, wanted)
      }
    }

    found.append(overload(container) + broken_sets(container, wanted))

    // A set that's sealed in has been made, whatever the file says.
    if not shown.is_sealed(container.number) {
      found.append(unmade_sets(container, wanted, shown.booking.cutoff))
    }
  }

  found + repeated_sets(shown.booking)
}

fn overload(container: Booked) -> List<Fault> {
  claim result.is_empty() == is_within_limits(container)

  load = Load.of(container.cartons)
  if load.is_within(container.limit()) { return [] }
  [:overloaded(container.number, load, container.limit())]
}

fn broken_sets(container: Booked, wanted: Orders) -> List<Fault> {
  claim if result.is_empty() { has_whole_sets(container, wanted) }

  by_set = container.cartons.group_by(carton => carton.set)
  var found = List<Fault>()
  for id, cartons in by_set {
    invariant if found.is_empty() {
      every done, group in by_set {
        _rest.has(done) or (wanted.sets.get(done) is some(set) and is_whole(set, group))
      }
    }

    match wanted.sets.get(id) {
      none => found.push(:unknown_set(container.number, id))
      some(set) => if not is_whole(set, cartons) { found.push(:split_set(container.number, id)) }
    }
  }

  found
}

fn is_whole(set: FurnitureSet, cartons: [Carton]) -> Bool {
  cartons.size == set.cartons.size
    and set.cartons.all(part => cartons.any(carton => carton.number == part.number))
}

fn unmade_sets(container: Booked, wanted: Orders, cutoff: time.Date) -> List<Fault> {
  set_ids(container.cartons)
    .filter(id => wanted.sets.get(id) is some(set) and not set.is_made_by(cutoff))
    .map(id => Fault.unmade_set(container.number, id))
}

fn repeated_sets(booking: Booking) -> List<Fault> {
  var found = List<Fault>(), seen = Set<Text>()
  for container in booking.containers {
    for id in set_ids(container.cartons) {
      if seen.has(id) { found.push(:repeated_set(container.number, id)) }
      seen.add(id)
    }
  }

  found
}
