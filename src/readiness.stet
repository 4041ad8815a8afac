// Decides whether a shipment is ready, from what the two servers show. It knows nothing of how the
// sets were packed, so it also serves to check a plan.
import time
import ./cargo { Carton, Limit, Load, set_ids }
import ./orders { FurnitureSet, Orders, file_cartons, port_key }
import ./records {
  Booked, Booking, Contents, Records, are_same_cartons, cartons_in, held_in, port_in,
}

pub type Fault =
  | records_differ(container: Text, booked: Int, listed: Int)
  | ports_differ(container: Text, booked: Text?, listed: Text?)
  | overloaded(container: Text, load: Load, limit: Limit)
  | overloaded_by_file(container: Text, is_sealed: Bool, load: Load, limit: Limit)
  | split_set(container: Text, set: Text)
  | repeated_set(container: Text, set: Text)
  | unknown_set(container: Text, set: Text)
  | unmade_set(container: Text, set: Text)
  | cancelled_set(container: Text, set: Text)
  | misrouted_set(container: Text, set: Text, port: Text?, buyers_port: Text?)
  | unexpected_port(container: Text, port: Text)
  | missing_port(container: Text)
  | misspelled_port(container: Text, port: Text, files_port: Text)
  | unbooked_reroute(container: Text, port: Text)
  | sealed_reroute(container: Text, port: Text, booked: Text?)
  | nothing_aboard

pub fn Fault.message(self) -> Text {
  match self {
    :records_differ(container, booked, listed) if booked == listed =>
      "{container} has different cartons at the carrier and at the broker"
    :records_differ(container, booked, listed) => "{container} has {booked.with_noun("carton", "cartons")} at the carrier, and {listed} at the broker"
    :ports_differ(container, booked, listed) => "{container} goes to {port_text(booked)} at the carrier, and to {port_text(listed)} at the broker"
    :overloaded(container, load, limit) =>
      "{container} holds {load.text()}, but takes only {limit.text()}"
    :overloaded_by_file(container, is_sealed, load, limit) => {
      state = if is_sealed { "sealed" } else { "open" }
      "{container} is {state}, and by the file holds {load.text()}, but takes only {limit.text()}"
    }
    :split_set(container, set) => "{container} doesn't have exactly one of each carton of set {set}"
    :repeated_set(container, set) => "set {set} is in {container}, and in another container too"
    :unknown_set(container, set) => "set {set} is in {container}, but not in the shipment file"
    :unmade_set(container, set) => "set {set} is in {container}, but won't be made by the cutoff"
    :cancelled_set(container, set) => "set {set} is in {container}, but is cancelled"
    :misrouted_set(container, set, port, buyers_port) => "set {set} is for {port_text(buyers_port)}, but is in {container}, which goes to {port_text(port)}"
    :unexpected_port(container, port) =>
      "{container} goes to {port} at the carrier, but the shipment file has no ports"
    :missing_port(container) =>
      "{container} has no port at the carrier, but the shipment file has ports"
    :misspelled_port(container, port, files_port) =>
      "{container} goes to \"{port}\", but the file has \"{files_port}\""
    :unbooked_reroute(container, port) => "{container} is rerouted to {port}, but isn't booked"
    :sealed_reroute(container, port, booked) =>
      "{container} is rerouted to {port}, but is sealed, and goes to {port_text(booked)}"
    :nothing_aboard => "no set is aboard"
  }
}

fn port_text(port: Text?) -> Text { port else "no port" }

// Each container that has cartons at either server has the same number of them at the other.
pub spec fn counts_are_identical(shown: Records) -> Bool {
  (every booked in shown.booking.containers {
    booked.cartons.size == 0 or any listed in shown.list.containers {
      listed.number == booked.number and listed.cartons.size == booked.cartons.size
    }
  })
    and (every listed in shown.list.containers {
      listed.cartons.size == 0 or any booked in shown.booking.containers {
        booked.number == listed.number and booked.cartons.size == listed.cartons.size
      }
    })
}

pub spec fn is_within_limits(container: Booked) -> Bool {
  container.cartons.sum(carton => carton.kg) <= container.max_kg
    and container.cartons.sum(carton => carton.m3) <= container.max_m3
}

// The same, if each set that's here has the cartons that the file gives it.
pub spec fn is_within_limits_by_file(container: Booked, wanted: Orders) -> Bool {
  cartons = set_ids(container.cartons).flat_map(id => file_cartons(wanted, id))
  cartons.sum(carton => carton.kg) <= container.max_kg
    and cartons.sum(carton => carton.m3) <= container.max_m3
}

// The cartons of this set that are here are one of each that it should have.
pub spec fn has_all_of(cartons: [Carton], wanted: Orders, id: Text) -> Bool {
  wanted.sets.get(id) is some(set)
    and cartons.count(carton => carton.set == id) == set.cartons.size
    and every part in set.cartons {
      any carton in cartons { carton.set == id and carton.number == part.number }
    }
}

// Wherever one of a set's cartons is, all of them are.
pub spec fn has_whole_sets(container: Booked, wanted: Orders) -> Bool {
  every carton in container.cartons { has_all_of(container.cartons, wanted, carton.set) }
}

pub spec fn share_no_set(one: Booked, other: Booked) -> Bool {
  every carton in one.cartons { not other.carries(carton.set) }
}

pub spec fn has_no_set_twice(booking: Booking) -> Bool {
  every i, one in booking.containers {
    every j, other in booking.containers { i == j or share_no_set(one, other) }
  }
}

pub spec fn is_fit_to_travel(booking: Booking, wanted: Orders) -> Bool {
  has_no_set_twice(booking) and every container in booking.containers {
    is_within_limits(container) and has_whole_sets(container, wanted)
  }
}

pub spec fn has_no_late_set(container: Booked, wanted: Orders, cutoff: time.Date) -> Bool {
  every carton in container.cartons {
    not (wanted.sets.get(carton.set) is some(set) and set.misses(cutoff))
  }
}

spec fn late_sets_are_sealed_in(wanted: Orders, shown: Records) -> Bool {
  every container in shown.booking.containers {
    shown.has_seal(container.number) or has_no_late_set(container, wanted, shown.booking.cutoff)
  }
}

spec fn has_no_cancelled_set(container: Booked, wanted: Orders) -> Bool {
  every carton in container.cartons {
    not (wanted.sets.get(carton.set) is some(set) and set.is_cancelled)
  }
}

pub spec fn cancelled_sets_are_sealed_in(booking: Booking, wanted: Orders, shown: Records) -> Bool {
  every container in booking.containers {
    shown.has_seal(container.number) or has_no_cancelled_set(container, wanted)
  }
}

spec fn has_no_misrouted_set(container: Booked, wanted: Orders) -> Bool {
  every carton in container.cartons {
    if wanted.sets.get(carton.set) is some(set) { set.port == container.port }
  }
}

// Each set that's in an open container is in one for its buyer's port.
pub spec fn open_loads_go_to_their_ports(booking: Booking, wanted: Orders, shown: Records) -> Bool {
  every container in booking.containers {
    shown.has_seal(container.number) or has_no_misrouted_set(container, wanted)
  }
}

// Each booked container has a port just if the file has ports. Each one that's rerouted is booked,
// and is open or already goes to that port. No open one keeps another spelling of one of the file's
// ports.
pub spec fn can_be_routed(wanted: Orders, shown: Records) -> Bool {
  (every container in shown.booking.containers { (container.port is not none) == wanted.has_ports })
    and (every number, port in wanted.reroutes {
      any container in shown.booking.containers {
        container.number == number and (container.port == port or not shown.has_seal(number))
      }
    })
    and (every container in shown.booking.containers {
      shown.has_seal(container.number) or is_well_spelled(container, wanted)
    })
}

spec fn is_well_spelled(container: Booked, wanted: Orders) -> Bool {
  wanted.reroutes.has(container.number)
    or if container.port is some(port) and wanted.spellings.get(port_key(port)) is some(spelling) {
      spelling == port
    }
}

pub spec fn is_ready(wanted: Orders, shown: Records) -> Bool {
  (every number: Text { shown.agree_on(number) })
    and is_fit_to_travel(shown.booking, wanted)
    and (every container in shown.booking.containers {
      is_within_limits_by_file(container, wanted)
    })
    and late_sets_are_sealed_in(wanted, shown)
    and cancelled_sets_are_sealed_in(shown.booking, wanted, shown)
    and can_be_routed(wanted, shown)
    and open_loads_go_to_their_ports(shown.booking, wanted, shown)
    and (any container in shown.booking.containers { container.cartons.size > 0 })
}

pub spec fn sealed_are_fit_to_travel(wanted: Orders, shown: Records) -> Bool {
  every one in shown.booking.containers {
    if shown.has_seal(one.number) {
      is_within_limits(one)
        and is_within_limits_by_file(one, wanted)
        and has_whole_sets(one, wanted)
        and every other in shown.booking.containers {
          if other.number != one.number and shown.has_seal(other.number) {
            share_no_set(one, other)
          }
        }
    }
  }
}

spec fn are_known(cartons: [Carton], wanted: Orders) -> Bool {
  every carton in cartons { wanted.sets.has(carton.set) }
}

// Nothing is wrong with a sealed container or a route, and the file has every set that a server
// shows.
pub spec fn can_be_planned(wanted: Orders, shown: Records) -> Bool {
  (every number: Text {
    if shown.has_seal(number) { shown.agree_on(number) }
  })
    and sealed_are_fit_to_travel(wanted, shown)
    and can_be_routed(wanted, shown)
    and (every booked in shown.booking.containers { are_known(booked.cartons, wanted) })
    and (every listed in shown.list.containers { are_known(listed.cartons, wanted) })
}

// Records that are ready never stop a run.
pub proof fn ready_can_be_planned(wanted: Orders, shown: Records) {
  claim if is_ready(wanted, shown) { can_be_planned(wanted, shown) }

  if is_ready(wanted, shown) {
    prove every listed in shown.list.containers { are_known(listed.cartons, wanted) } by {
      prove are_known(shown.booking.held(listed.number), wanted)
    }
  }
}

pub proof fn a_set_is_aboard_once(booking: Booking, id: Text) {
  require has_no_set_twice(booking)

  claim booking.containers.count(container => container.carries(id))
    == if booking.carries(id) { 1 } else { 0 }
}

// The shipment is ready if this finds nothing.
pub fn faults(wanted: Orders, shown: Records) -> List<Fault> {
  claim result.is_empty() == is_ready(wanted, shown)
  claim if result.is_empty() { counts_are_identical(shown) }

  found = record_faults(wanted, shown)
  if not found.is_empty() { return found }

  // A plan gives the open containers the file's cartons, but one may have been unsealed since.
  shown.booking.containers.flat_map(container => {
    overload_by_file(container, wanted, is_sealed: false)
  })
}

// Leaves out an open container that's only over a limit by the file, which a plan would repack.
pub fn record_faults(wanted: Orders, shown: Records) -> List<Fault> {
  var found = disagreements(shown)
    + loading_faults(wanted, shown)
    + OpenRule.not_cancelled.faults(wanted, shown)
    + routing_faults(wanted, shown)
    + OpenRule.for_its_port.faults(wanted, shown)
  if shown.booking.containers.all(container => container.cartons.is_empty()) {
    found.push(:nothing_aboard)
  }

  found
}

// Returns the faults that no amendment may mend: those of sealed containers and of routes, and sets
// that the file doesn't know, which would otherwise vanish from the records without a word.
pub fn obstacles(wanted: Orders, shown: Records) -> List<Fault> {
  claim result.is_empty() == can_be_planned(wanted, shown)

  unknown = unknown_sets(wanted, shown.booking.contents() + shown.list.contents())
  var found = sealed_disagreements(shown) + sealed_loading_faults(wanted, shown)
  for fault in unknown { found.push_unique(fault) }
  prove if found.is_empty() { unknown.is_empty() }

  found + routing_faults(wanted, shown)
}

fn routing_faults(wanted: Orders, shown: Records) -> List<Fault> {
  claim result.is_empty() == can_be_routed(wanted, shown)

  var found = List<Fault>()
  for container in shown.booking.containers {
    match container.port {
      none => if wanted.has_ports { found.push(:missing_port(container.number)) }
      some(port) => if not wanted.has_ports { found.push(:unexpected_port(container.number, port)) }
    }
  }

  for number, port in wanted.reroutes {
    match shown.booking.containers.first_where(container => container.number == number) {
      none => found.push(:unbooked_reroute(number, port))
      some(container) => if container.port != port and shown.is_sealed(number) {
        found.push(:sealed_reroute(number, port, container.port))
      }
    }
  }

  found + OpenRule.well_spelled.faults(wanted, shown)
}

fn sealed_disagreements(shown: Records) -> List<Fault> {
  claim result.is_empty() == every number: Text {
    if shown.has_seal(number) { shown.agree_on(number) }
  }

  disagreements(shown).filter(fault => {
    fault is :records_differ(number, _, _) | :ports_differ(number, _, _) and shown.is_sealed(number)
  })
}

fn sealed_loading_faults(wanted: Orders, shown: Records) -> List<Fault> {
  claim result.is_empty() == sealed_are_fit_to_travel(wanted, shown)

  sealed = shown.booking.containers.filter(container => shown.is_sealed(container.number))
  loading_faults(wanted, Records {
    ..shown,
    booking: Booking { ..shown.booking, containers: sealed },
  })
}

fn unknown_sets(wanted: Orders, containers: [Contents]) -> List<Fault> {
  claim result.is_empty() == every container in containers { are_known(container.cartons, wanted) }

  containers.flat_map(container => {
    set_ids(container.cartons)
      .filter(id => not wanted.sets.has(id))
      .map(id => Fault.unknown_set(container.number, id))
  })
}

fn disagreements(shown: Records) -> List<Fault> {
  claim every fault in result {
    fault is :records_differ(number, _, _) | :ports_differ(number, _, _)
      and not shown.agree_on(number)
  }

  claim every number: Text {
    shown.agree_on(number) or any fault in result {
      fault is :records_differ(named, _, _) | :ports_differ(named, _, _) and named == number
    }
  }

  claim if result.is_empty() { counts_are_identical(shown) }

  booked = shown.booking.contents()
  listed = shown.list.contents()
  prove every each in shown.booking.containers { held_in(booked, each.number) == each.cartons }
  prove every each in shown.list.containers { held_in(listed, each.number) == each.cartons }
  shown.differences().map(number => {
    (at_carrier, at_broker) = (cartons_in(booked, number), cartons_in(listed, number))
    if are_same_cartons(at_carrier, at_broker) {
      Fault.ports_differ(number, port_in(booked, number), port_in(listed, number))
    } else {
      Fault.records_differ(number, at_carrier.size, at_broker.size)
    }
  })
}

// Checks how the carrier's containers are loaded.
pub fn loading_faults(wanted: Orders, shown: Records) -> List<Fault> {
  claim result.is_empty()
    == (is_fit_to_travel(shown.booking, wanted)
      and late_sets_are_sealed_in(wanted, shown)
      and every container in shown.booking.containers {
        if shown.has_seal(container.number) { is_within_limits_by_file(container, wanted) }
      })

  var found = List<Fault>()
  for at, container in shown.booking.containers {
    invariant found.is_empty() == every done in shown.booking.containers[..at] {
      is_within_limits(done)
        and has_whole_sets(done, wanted)
        and if shown.has_seal(done.number) {
          is_within_limits_by_file(done, wanted)
        } else {
          has_no_late_set(done, wanted, shown.booking.cutoff)
        }
    }

    is_sealed = shown.is_sealed(container.number)
    var overloads = overload(container)
    if is_sealed and overloads.is_empty() {
      overloads = overload_by_file(container, wanted, is_sealed)
    }

    found.append(overloads + broken_sets(container, wanted))
    found.append(OpenRule.made_in_time.faults_in(container, wanted, shown))
  }

  found + repeated_sets(shown.booking)
}

fn overload(container: Booked) -> List<Fault> {
  claim result.is_empty() == is_within_limits(container)

  load = Load.of(container.cartons)
  if load.is_within(container.limit()) { return [] }
  [:overloaded(container.number, load, container.limit())]
}

fn overload_by_file(container: Booked, wanted: Orders, is_sealed: Bool) -> List<Fault> {
  claim result.is_empty() == is_within_limits_by_file(container, wanted)

  load = Load.of(set_ids(container.cartons).flat_map(id => wanted.sets.get(id)?.cartons else []))
  if load.is_within(container.limit()) { return [] }
  [:overloaded_by_file(container.number, is_sealed, load, container.limit())]
}

fn broken_sets(container: Booked, wanted: Orders) -> List<Fault> {
  claim result.is_empty() == has_whole_sets(container, wanted)

  by_set = container.cartons.group_by(carton => carton.set)
  var found = List<Fault>()
  for id, cartons in by_set {
    invariant found.is_empty() == every done, _ in by_set {
      _rest.has(done) or has_all_of(container.cartons, wanted, done)
    }

    prove cartons == container.cartons.filter(carton => carton.set == id)
    prove has_all_of(container.cartons, wanted, id)
      == (wanted.sets.get(id) is some(set) and is_whole(set, cartons))
    match wanted.sets.get(id) {
      none => found.push(:unknown_set(container.number, id))
      some(set) => if not is_whole(set, cartons) { found.push(:split_set(container.number, id)) }
    }
  }

  prove every id, group in by_set { group[0].set == id and container.cartons.has(group[0]) }
  found
}

fn is_whole(set: FurnitureSet, cartons: [Carton]) -> Bool {
  cartons.size == set.cartons.size
    and set.cartons.all(part => cartons.any(carton => carton.number == part.number))
}

fn repeated_sets(booking: Booking) -> List<Fault> {
  claim result.is_empty() == has_no_set_twice(booking)

  var found = List<Fault>(), seen = Set<Text>()
  for at, container in booking.containers {
    invariant every id: Text {
      seen.has(id) == any i in 0..at { booking.containers[i].carries(id) }
    }

    invariant found.is_empty() == every i in 0..at {
      every j in 0..i { share_no_set(booking.containers[i], booking.containers[j]) }
    }

    ids = set_ids(container.cartons)
    found.append(ids.filter(id => seen.has(id)).map(id => Fault.repeated_set(container.number, id)))
    seen.extend(ids)
  }

  found
}

// ## Rules for open containers

// A sealed container sails as it was sealed, whatever the file says, so it's let off these.
type OpenRule = made_in_time | not_cancelled | for_its_port | well_spelled

spec fn OpenRule.is_kept_by(self, container: Booked, wanted: Orders, shown: Records) -> Bool {
  shown.has_seal(container.number) or match self {
    :made_in_time => has_no_late_set(container, wanted, shown.booking.cutoff)
    :not_cancelled => has_no_cancelled_set(container, wanted)
    :for_its_port => has_no_misrouted_set(container, wanted)
    :well_spelled => is_well_spelled(container, wanted)
  }
}

fn OpenRule.faults(self, wanted: Orders, shown: Records) -> List<Fault> {
  claim result.is_empty()
    == every container in shown.booking.containers { @is_kept_by(container, wanted, shown) }

  shown.booking.containers.flat_map(container => @faults_in(container, wanted, shown))
}

fn OpenRule.faults_in(self, container: Booked, wanted: Orders, shown: Records) -> List<Fault> {
  claim result.is_empty() == @is_kept_by(container, wanted, shown)

  if shown.is_sealed(container.number) { return [] }
  match self {
    :made_in_time => unmade_sets(container, wanted, shown.booking.cutoff)
    :not_cancelled => cancelled_sets(container, wanted)
    :for_its_port => misrouted_sets(container, wanted)
    :well_spelled => misspelling(container, wanted)
  }
}

fn unmade_sets(container: Booked, wanted: Orders, cutoff: time.Date) -> List<Fault> {
  claim result.is_empty() == has_no_late_set(container, wanted, cutoff)

  set_ids(container.cartons)
    .filter(id => wanted.sets.get(id) is some(set) and not set.is_made_by(cutoff))
    .map(id => Fault.unmade_set(container.number, id))
}

fn cancelled_sets(container: Booked, wanted: Orders) -> List<Fault> {
  claim result.is_empty() == has_no_cancelled_set(container, wanted)

  set_ids(container.cartons)
    .filter(id => wanted.sets.get(id) is some(set) and set.is_cancelled)
    .map(id => Fault.cancelled_set(container.number, id))
}

fn misrouted_sets(container: Booked, wanted: Orders) -> List<Fault> {
  claim result.is_empty() == has_no_misrouted_set(container, wanted)

  set_ids(container.cartons)
    .filter(id => wanted.sets.get(id) is some(set) and set.port != container.port)
    .map(id => Fault.misrouted_set(container.number, id, container.port, wanted.sets[id].port))
}

fn misspelling(container: Booked, wanted: Orders) -> List<Fault> {
  claim result.is_empty() == is_well_spelled(container, wanted)

  // A reroute is always spelled as the file has it.
  if wanted.reroutes.has(container.number) { return [] }

  port = container.port else return []
  spelling = wanted.spellings.get(port_key(port)) else return []
  if spelling == port { [] } else { [:misspelled_port(container.number, port, spelling)] }
}
