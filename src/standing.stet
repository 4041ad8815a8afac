// Finds where an unfinished run's amendment may stand at one server and not the other.
import ./cargo { Carton, set_ids }
import ./journal { Entry, PastRuns }
import ./records {
  Contents, Party, Records, cartons_in, held_in, is_as_in, meets, port_given, to_change,
}

// `party` is nearly always the carrier. It's the broker if that may have made an amendment, and the
// carrier has been taken back or needed none.
pub data Standing { party: Party, containers: List<Text> }

pub fn find(past: PastRuns, shown: Records) -> Standing? {
  claim every number: Text {
    if past is :unfinished(entry) and may_stand_at_carrier(entry, shown, number) {
      result is some(standing) and standing.party is :carrier and standing.containers.has(number)
    }
  }

  claim if result is some(standing) {
    standing.containers.size > 0 and every number in standing.containers {
      shown.booking.has(number) and not shown.agree_on(number)
    }
  }

  :unfinished(entry) = past else return none
  disputed = shown.disputed()
  unrestored = unrestored_in(entry, shown.booking.contents())
  at_carrier = disputed.filter(number => unrestored.has(number))
  if not at_carrier.is_empty() { return Standing { party: :carrier, containers: at_carrier } }

  listed = shown.list.contents()
  untaken = entry.sent.map(plan => to_change(:broker, listed, plan))
  changed = entry.changed_at_broker(shown)
  at_broker = disputed.filter(number => {
    entry.named_at_broker.has(number)
      and (untaken.any(numbers => not numbers.has(number))
        or (changed.has(number) and has_planned_sets(entry, shown, number)))
  })

  if at_broker.is_empty() { none } else { Standing { party: :broker, containers: at_broker } }
}

// Returns the containers that were amended, and that `booked` doesn't have back as they were.
pub fn unrestored_in(entry: Entry, booked: [Contents]) -> List<Text> {
  claim every number: Text {
    if is_unrestored(entry, held_in(booked, number), port_given(booked, number), number) {
      result.has(number)
    }
  }

  named = Set.of(entry.named_at_carrier())
  to_change(:carrier, booked, entry.original).filter(number => named.has(number)) + entry.stranded
}

// Whether either server has a plan's sets in this container, whatever their cartons are now.
fn has_planned_sets(entry: Entry, shown: Records, number: Str) -> Bool {
  planned = entry.sent.map(plan => set_ids(cartons_in(plan, number)).sorted())
  booked = shown.booking.containers.first_where(each => each.number == number)?.cartons else []
  listed = shown.list.containers.first_where(each => each.number == number)?.cartons else []
  planned.has(set_ids(booked).sorted()) or planned.has(set_ids(listed).sorted())
}

// ## Terms for claims

// An unfinished run changed the container, it's still booked, it isn't back as it was, and the
// servers differ about it.
pub spec fn may_stand_at_carrier(entry: Entry, shown: Records, number: Text) -> Bool {
  shown.booking.has(number)
    and not shown.agree_on(number)
    and is_unrestored(entry, shown.booking.held(number), shown.booking.port_of(number), number)
}

spec fn is_unrestored(entry: Entry, cartons: [Carton], port: Text?, number: Text) -> Bool {
  entry.stranded.has(number)
    or ((any plan in entry.sent { not meets(:carrier, entry.original, plan, number) })
      and not is_as_in(:carrier, cartons, port, entry.original, number))
}
