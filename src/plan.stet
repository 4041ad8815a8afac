// Works out what the booking should hold.
part proofs/plan

import time
import ./cargo { Carton, Load, set_ids }
import ./orders { FurnitureSet, Orders, file_cartons }
import ./packing { Hold, Lot, Packing }
import ./readiness { Fault, can_be_planned, has_whole_sets, is_fit_to_travel, is_within_limits }
import ./records { Booked, Booking, Records }

// The records have faults that a person has to settle first.
pub data Blocked { faults: List<Fault> }

// Returns the booking as it should be.
pub fn make(wanted: Orders, shown: Records) -> Booking {
  // Good records always get a plan, which keeps the seals, the limits and each set in one place.
  claim succeeds == can_be_planned(wanted, shown)
  claim if succeeds {
    changes_only_open_loads(result, shown) and is_fit_to_travel(result, wanted)
  }

  // A container goes where the file reroutes it, or else where the carrier has it going.
  claim if succeeds { follows_the_reroutes(result, wanted, shown) }

  // The open containers get their own port's sets that are made in time, with none passed over.
  claim if succeeds { loads_made_sets(result, wanted, shown) }
  claim if succeeds {
    readiness.open_loads_go_to_their_ports(result, wanted, shown)
  }

  claim if succeeds { leaves_no_set_for_a_later_one(result, wanted, shown) }

  // A cancelled set is never given room.
  claim if succeeds {
    readiness.cancelled_sets_are_sealed_in(result, wanted, shown)
  }

  // Neither server has to change a sealed container to show the plan.
  claim if succeeds {
    shown.seals_allow(:carrier, result.contents()) and shown.seals_allow(:broker, result.contents())
  }

  faults = readiness.obstacles(wanted, shown)
  if not faults.is_empty() { fail Blocked { faults } }

  open = shown.booking.containers
    .filter(container => not shown.is_sealed(container.number))
    .map(container => rerouted(container, wanted))
  loaded = load_open(wanted, shown, open)
  containers = shown.booking.containers.map(container => {
    loaded.first_where(each => each.number == container.number) else container
  })

  // The plan has each loaded container and each sealed one, and no other.
  prove every each in loaded { containers.has(each) } by {
    prove any container in shown.booking.containers { container.number == each.number }
  }

  prove every container in containers { shown.has_seal(container.number) or loaded.has(container) }
  prove every id: Text {
    if is_sealed_in(shown, id) {
      any container in containers { container.carries(id) }
    }
  }

  Booking { ..shown.booking, containers }
}

fn rerouted(container: Booked, wanted: Orders) -> Booked {
  Booked { ..container, port: wanted.reroutes.get(container.number) else container.port }
}

// Returns the open containers, port by port, with the cartons that they should hold.
fn load_open(wanted: Orders, shown: Records, open: [Booked]) -> List<Booked> {
  proved require open.all_distinct(container => container.number)

  claim are_reloaded(result, open) and are_well_loaded(result, wanted, shown)
  claim every each in open {
    any container in result { is_reloaded(container, each) }
  }

  sealed_in = sealed_sets(shown)
  ports = Set.of(open.map(container => container.port)).keys()
  var loaded = List<Booked>()
  for at, port in ports {
    invariant are_reloaded(loaded, open) and are_well_loaded(loaded, wanted, shown)
    invariant every container in loaded { ports[..at].has(container.port) }
    invariant every each in open {
      if ports[..at].has(each.port) {
        any container in loaded { is_reloaded(container, each) }
      }
    }

    bound = open.filter(container => container.port == port)
    added = load_port(wanted, shown, sealed_in, port, bound)
    proof adding_a_port(loaded, added, open, port, wanted, shown)
    loaded.append(added)
  }

  loaded
}

// Packs one port's sets into its open containers, as if they were the whole booking.
fn load_port(
  wanted: Orders,
  shown: Records,
  sealed_in: Set<Text>,
  port: Text?,
  open: [Booked],
) -> List<Booked> {
  proved require every id: Text { sealed_in.has(id) == is_sealed_in(shown, id) }
  proved require every container in open { container.port == port }

  claim result.size == open.size
  claim every at, container in result { is_reloaded(container, open[at]) }
  claim are_well_loaded(result, wanted, shown)

  lots = lots_to_pack(wanted, shown, sealed_in, port, open)
  packed = packing.pack(lots, open.map(container => container.limit()))
  loaded = List.filled_by(open.size, at => Booked {
    ..open[at],
    cartons: cartons_for(packed.holds[at].lots, wanted),
  })

  proof loading_a_packing(loaded, packed, lots, wanted, shown, port)
  loaded
}

// Returns the port's sets that will be made in time, and aren't cancelled or already sealed in. One
// that's in another port's container has no home among `open`, and so no preference.
fn lots_to_pack(
  wanted: Orders,
  shown: Records,
  sealed_in: Set<Text>,
  port: Text?,
  open: [Booked],
) -> List<Lot> {
  proved require every id: Text { sealed_in.has(id) == is_sealed_in(shown, id) }

  claim every id: Text {
    result.count(lot => lot.id == id) == if needs_room(wanted, shown, port, id) { 1 } else { 0 }
  }

  claim every lot in result { stands_for_its_set(lot, wanted) }

  var homes = Map<Text, Int>()
  for at, container in open {
    for id in set_ids(container.cartons) { homes[id] = at }
  }

  var lots = List<Lot>()
  for id, set in wanted.sets {
    invariant every done: Text {
      lots.count(lot => lot.id == done)
        == if needs_room(wanted, shown, port, done) and not _rest.has(done) { 1 } else { 0 }
    }

    invariant every lot in lots { stands_for_its_set(lot, wanted) }

    if set.port != port or sealed_in.has(id) { continue }
    if set.is_cancelled or not set.is_made_by(shown.booking.cutoff) { continue }

    lots.push(Lot { id, due: set.due, load: Load.of(set.cartons), home: homes.get(id) })
  }

  lots
}

fn sealed_sets(shown: Records) -> Set<Text> {
  claim every id: Text { result.has(id) == is_sealed_in(shown, id) }

  var ids = Set<Text>()
  for at, container in shown.booking.containers {
    invariant every id: Text {
      ids.has(id) == any done in shown.booking.containers[..at] {
        shown.has_seal(done.number) and done.carries(id)
      }
    }

    if shown.is_sealed(container.number) { ids.extend(set_ids(container.cartons)) }
  }

  ids
}

fn cartons_for(lots: [Lot], wanted: Orders) -> List<Carton> {
  claim result == cartons_of_lots(lots, wanted)

  var cartons = List<Carton>()
  for lot in lots { cartons.extend(wanted.sets[lot.id].cartons) }
  cartons
}

// ## Terms for claims

spec fn is_same_container(one: Booked, other: Booked) -> Bool {
  one.number == other.number
    and one.sealed == other.sealed
    and one.max_kg == other.max_kg
    and one.max_m3 == other.max_m3
}

spec fn is_reloaded(one: Booked, other: Booked) -> Bool {
  is_same_container(one, other) and one.port == other.port
}

// The plan has the booking's containers, and those that are sealed keep their cartons and their
// port.
pub spec fn changes_only_open_loads(planned: Booking, shown: Records) -> Bool {
  planned.cutoff == shown.booking.cutoff
    and planned.containers.size == shown.booking.containers.size
    and every at, earlier in shown.booking.containers {
      is_same_container(planned.containers[at], earlier)
        and if shown.has_seal(earlier.number) {
          planned.containers[at].cartons == earlier.cartons
            and planned.containers[at].port == earlier.port
        }
    }
}

pub spec fn follows_the_reroutes(planned: Booking, wanted: Orders, shown: Records) -> Bool {
  every container in planned.containers {
    match wanted.reroutes.get(container.number) {
      some(port) => container.port == port
      none => container.port == shown.booking.port_of(container.number)
    }
  }
}

spec fn is_sealed_in(shown: Records, id: Text) -> Bool {
  any container in shown.booking.containers {
    shown.has_seal(container.number) and container.carries(id)
  }
}

spec fn needs_room(wanted: Orders, shown: Records, port: Text?, id: Text) -> Bool {
  wanted.sets.get(id) is some(set)
    and set.port == port
    and not set.is_cancelled
    and not set.misses(shown.booking.cutoff)
    and not is_sealed_in(shown, id)
}

// Each set here has just the cartons that the file gives it, with the file's weights and volumes.
spec fn has_file_cartons(container: Booked, wanted: Orders) -> Bool {
  every carton in container.cartons {
    wanted.sets.get(carton.set) is some(set)
      and container.cartons.filter(other => other.set == carton.set) == set.cartons
  }
}

pub spec fn loads_made_sets(planned: Booking, wanted: Orders, shown: Records) -> Bool {
  every container in planned.containers {
    shown.has_seal(container.number)
      or (has_file_cartons(container, wanted)
        and readiness.has_no_late_set(container, wanted, shown.booking.cutoff))
  }
}

spec fn due_by(cartons: [Carton], wanted: Orders, day: time.Date) -> [Carton] {
  cartons.filter(carton => wanted.sets.get(carton.set) is some(set) and set.due <= day)
}

// Whether the container goes to the set's port, and would have room for it if all that's due after
// it were taken out.
spec fn could_take(container: Booked, set: FurnitureSet, wanted: Orders) -> Bool {
  staying = due_by(container.cartons, wanted, set.due)
  container.port == set.port
    and staying.sum(carton => carton.kg) + set.cartons.sum(carton => carton.kg) <= container.max_kg
    and staying.sum(carton => carton.m3) + set.cartons.sum(carton => carton.m3) <= container.max_m3
}

// Each set in the file is aboard or cancelled, or won't be made in time, or couldn't go in any open
// container.
pub spec fn leaves_no_set_for_a_later_one(
  planned: Booking,
  wanted: Orders,
  shown: Records,
) -> Bool {
  every id, set in wanted.sets {
    planned.carries(id)
      or set.is_cancelled
      or set.misses(shown.booking.cutoff)
      or every container in planned.containers {
        shown.has_seal(container.number) or not could_take(container, set, wanted)
      }
  }
}
