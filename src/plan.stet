// Works out what the booking should hold.
import ./cargo { Load, set_ids }
import ./orders { Orders }
import ./packing { Lot }
import ./readiness { Fault, is_fit_to_travel }
import ./records { Booked, Booking, Records }

// The records have faults that a person has to settle first.
pub data Blocked { faults: List<Fault> }

// Returns the booking as it should be.
pub fn make(wanted: Orders, shown: Records) -> Booking {
  claim if succeeds { is_fit_to_travel(result, wanted) }

  faults = readiness.obstacles(wanted, shown)
  if not faults.is_empty() { fail Blocked { faults } }

  open = shown.booking.containers.filter(container => not shown.is_sealed(container.number))
  packed = packing.pack(lots_to_pack(wanted, shown, open), open.map(container => container.limit()))

  var planned = copy shown.booking
  for edit container in planned.containers {
    at = open.find_where(each => each.number == container.number) else continue
    container.cartons = packed.holds[at].lots.flat_map(lot => wanted.sets[lot.id].cartons)
  }

  if not readiness.loading_faults(wanted, Records { ..shown, booking: planned }).is_empty() {
    panic("a packing keeps sets whole and within limits")
  }

  planned
}

// Returns the sets that will be made in time, and aren't already sealed in.
fn lots_to_pack(wanted: Orders, shown: Records, open: [Booked]) -> List<Lot> {
  var sealed_in = Set<Text>(), homes = Map<Text, Int>()
  for container in shown.booking.containers {
    if shown.is_sealed(container.number) { sealed_in.extend(set_ids(container.cartons)) }
  }

  for at, container in open {
    for id in set_ids(container.cartons) { homes[id] = at }
  }

  var lots = List<Lot>()
  for id, set in wanted.sets {
    if sealed_in.has(id) or not set.is_made_by(shown.booking.cutoff) { continue }
    lots.push(Lot { id, due: set.due, load: Load.of(set.cartons), home: homes.get(id) })
  }

  lots
}
