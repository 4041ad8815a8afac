// Remembers a booking's amendments until both servers have accepted one. If a run is cut short
// between the two servers, only this says what the carrier held before.
import io
import json { Json }
import settings
import ./cargo { Carton }
import ./records {
  Booking, Contents, has_port, Party, Records, are_distinct, fulfills, held_in, is_as_in, meets,
  port_given, with_ports, to_change,
}

// `original` is what a reversal restores, and `sent` has each plan that a server may have received.
// `stranded` has the containers where `original` may itself include a part of one of those plans.
// `relisted` has those where one of the plans was a change for the broker.
pub data Entry {
  original: List<Contents>,
  sent: List<List<Contents>>,
  stranded: List<Text> = [],
  relisted: List<Text> = [],
}

Entry is Json { is_saved = true }

// Returns the entry to save before sending `target`.
pub fn next_entry(earlier: Entry?, found: Records, target: [Contents]) -> Entry {
  // No plan is forgotten that a server may have received.
  claim result.sent.has(copy target)
  claim if earlier is some(unfinished) {
    every plan in unfinished.sent { result.sent.has(plan) }
  }

  // A reversal restores what this run found at the carrier, unless an unfinished run put it there.
  claim match earlier {
    none => is_carriers_record(result.original, found)
    some(unfinished) => is_original_after(result.original, unfinished, found)
  }

  // It has a port for each container that has one now, since an amendment can't take one away.
  claim every container in found.booking.containers {
    container.port is none or port_given(result.original, container.number) is not none
  }

  var relisted = to_change(:broker, found.list.contents(), target)
  unfinished = earlier
    else return Entry { original: found.booking.contents(), sent: [copy target], relisted }
  original = original_after(unfinished, found)

  var sent = unfinished.sent
  sent.push_unique(copy target)
  for number in unfinished.relisted { relisted.push_unique(number) }
  Entry { original, sent, stranded: stranded_in(original, unfinished, found), relisted }
}

// If the carrier shows a plan of ours, a reversal has to undo the run that sent it too, but no plan
// that the broker has taken. Whatever else it shows is someone else's work, and stays.
fn original_after(unfinished: Entry, found: Records) -> List<Contents> {
  claim is_original_after(result, unfinished, found)

  // The journal has no port for a container that was booked since, or if it's from before there
  // were ports. No run has turned that container, so the carrier still has its first port.
  booked = found.booking.contents()
  first = with_ports(unfinished.original, booked)
  if not unfinished.sent.any(plan => found.booking.holds(with_ports(plan, first))) { return booked }

  // The plan is restored, and not the broker's list, whose ports may not be the carrier's.
  taken = unfinished.last_taken(found) else return first
  with_ports(taken, first)
}

// Returns the latest of our plans that the broker shows.
fn Entry.last_taken(self, found: Records) -> List<Contents>? {
  claim if result is some(plan) { @sent.has(plan) and found.shows(:broker, plan) }
  claim if result is none {
    every plan in @sent { not (are_distinct(plan) and found.shows(:broker, plan)) }
  }

  listed = found.list.contents()
  @sent.last_where(plan => fulfills(:broker, listed, plan))
}

// Returns the containers that an unfinished run amended, and that going back to `original` leaves
// neither as they were before that run nor as the broker has them.
fn stranded_in(original: [Contents], unfinished: Entry, found: Records) -> List<Text> {
  unrestored = unfinished.unrestored_in(original)
  to_change(:broker, found.list.contents(), original).filter(number => {
    found.booking.containers.any(container => container.number == number) and unrestored.has(number)
  })
}

// Returns the containers that were amended, and that `booked` doesn't have back as they were.
fn Entry.unrestored_in(self, booked: [Contents]) -> List<Text> {
  claim every number: Text {
    if @is_unrestored(held_in(booked, number), port_given(booked, number), number) {
      result.has(number)
    }
  }

  amended = Set.of(@sent.flat_map(plan => to_change(:carrier, @original, plan)))
  to_change(:carrier, booked, @original).filter(number => amended.has(number)) + @stranded
}

// The containers where an unfinished run's amendment may stand at one server and not the other.
pub data Standing { party: Party, containers: List<Text> }

// That's nearly always the carrier. It's the broker if that made an amendment late, and the carrier
// has been taken back.
pub fn Entry.standing(self, shown: Records) -> Standing? {
  claim every number: Text {
    if @may_stand_at_carrier(shown, number) {
      result is some(standing) and standing.party is :carrier and standing.containers.has(number)
    }
  }

  claim if result is some(standing) {
    standing.containers.size > 0 and every number in standing.containers {
      shown.booking.has(number) and not shown.agree_on(number)
    }
  }

  disputed = shown.disputed()
  unrestored = @unrestored_in(shown.booking.contents())
  at_carrier = disputed.filter(number => unrestored.has(number))
  if not at_carrier.is_empty() { return Standing { party: :carrier, containers: at_carrier } }

  untaken = @sent.map(plan => to_change(:broker, shown.list.contents(), plan))
  at_broker = disputed.filter(number => {
    @relisted.has(number) and untaken.any(numbers => not numbers.has(number))
  })

  if at_broker.is_empty() { none } else { Standing { party: :broker, containers: at_broker } }
}

// An unfinished run changed the container, it's still booked, it isn't back as it was, and the
// servers differ about it.
pub spec fn Entry.may_stand_at_carrier(self, shown: Records, number: Text) -> Bool {
  shown.booking.has(number)
    and not shown.agree_on(number)
    and @is_unrestored(shown.booking.held(number), shown.booking.port_of(number), number)
}

spec fn Entry.is_unrestored(self, cartons: [Carton], port: Text?, number: Text) -> Bool {
  @stranded.has(number)
    or ((any plan in @sent { not meets(:carrier, @original, plan, number) })
      and not is_as_in(:carrier, cartons, port, @original, number))
}

// The port that a container has with this plan. If the plan gives it none, it has the one that it
// had at first, and if the journal doesn't have that either, the one that it has now.
spec fn Entry.port_with(self, plan: [Contents], booking: Booking, number: Text) -> Text? {
  port_given(plan, number) else port_given(@original, number) else booking.port_of(number)
}

spec fn Entry.is_shown(self, plan: [Contents], booking: Booking) -> Bool {
  every each in booking.containers {
    is_permutation(each.cartons, held_in(plan, each.number))
      and has_port(:carrier, each.cartons, each.port, @port_with(plan, booking, each.number))
  }
}

spec fn Entry.is_copy_of(self, plan: [Contents], booking: Booking, contents: [Contents]) -> Bool {
  every number: Text {
    held_in(contents, number) == held_in(plan, number)
      and port_given(contents, number) == @port_with(plan, booking, number)
  }
}

// If an unfinished run put the carrier as it is, the original is a plan of ours that the broker
// shows, or else that run's. This leaves out a journal that's been edited to list a container twice
// in one plan.
spec fn is_original_after(original: [Contents], unfinished: Entry, found: Records) -> Bool {
  if unfinished.sent.all(plan => are_distinct(plan)) {
    if not any plan in unfinished.sent { unfinished.is_shown(plan, found.booking) } {
      is_carriers_record(original, found)
    } else if any plan in unfinished.sent { found.shows(:broker, plan) } {
      any plan in unfinished.sent {
        found.shows(:broker, plan) and unfinished.is_copy_of(plan, found.booking, original)
      }
    } else {
      unfinished.is_copy_of(unfinished.original, found.booking, original)
    }
  }
}

spec fn is_carriers_record(contents: [Contents], found: Records) -> Bool {
  every number: Text {
    held_in(contents, number) == found.booking.held(number)
      and port_given(contents, number) == found.booking.port_of(number)
  }
}

// While one of these is open, other runs for the same booking wait.
pub type Journal { file: Path, _lock: io.Lock }

pub data Unusable { reason: Text }

pub fn open(reference: Str) -> Journal {
  {
    folder = settings.path("XDG_STATE_HOME/furniture-amendments")
      else settings.path("HOME/.local/state/furniture-amendments")
      else fail settings.invalid("HOME", "it isn't set")
    io.make_private_folders(folder)

    name = reference.percent_encode()
    Journal { file: "{folder}/{name}.json", _lock: io.lock("{folder}/{name}.lock") }
  } catch e {
    fail Unusable { reason: "{e}" }
  }
}

pub fn Journal.read(self) -> Entry? {
  saved = io.read(@file) catch e {
    if e.reason is :missing { return none }
    fail Unusable { reason: "{e}" }
  }

  json.decode_saved<Entry>(saved) catch e { fail Unusable { reason: "{@file} is damaged: {e}" } }
}

pub fn Journal.save(self, entry: Entry) {
  claim if succeeds { io.save returned _ }

  io.save(@file, json.encode(entry)) catch e { fail Unusable { reason: "{e}" } }
}

// Forgets a run that was refused and left nothing standing, so that it isn't blamed for someone
// else's later change. An entry stays, for the next run to send its empty amendments.
pub fn Journal.put_back(self, earlier: Entry?) {
  @save(earlier else Entry { original: [], sent: [] }) catch e {
    Log.line("amend: can't update the journal: {e.reason}")
  }
}

// An entry that stays behind only costs the next run two empty amendments.
pub fn Journal.clear(self) {
  io.remove(@file) catch e { Log.line("amend: can't clear the journal: {e}") }
}
