// Remembers a booking's amendments until both servers have accepted one. If a run is cut short
// between the two servers, only this says what the carrier held before.
import io
import json { Json }
import settings
import ./records { Contents, Party, Records, are_distinct, are_the_same, differences, held_in }

// `original` is what a reversal restores, and `sent` has each plan that a server may have received.
// `stranded` has the containers where `original` may itself include a part of one of those plans.
pub data Entry { original: List<Contents>, sent: List<List<Contents>>, stranded: List<Text> = [] }
Entry is Json { is_saved = true }

// Returns the entry to save before sending `target`.
pub fn next_entry(earlier: Entry?, found: Records, target: [Contents]) -> Entry {
  // No plan is forgotten that a server may have received.
  claim result.sent.has(copy target)
  claim if earlier is some(unfinished) {
    every plan in unfinished.sent { result.sent.has(plan) }
  }

  // A reversal restores what this run found at the carrier, unless an unfinished run put it there.
  claim match earlier {
    none => is_record_of(:carrier, result.original, found)
    some(unfinished) => is_original_after(result.original, unfinished, found)
  }

  unfinished = earlier else return Entry { original: found.booking.contents(), sent: [copy target] }
  original = original_after(unfinished, found)

  var sent = unfinished.sent
  sent.push_unique(copy target)
  Entry { original, sent, stranded: stranded_in(original, unfinished, found) }
}

// If the carrier shows a plan of ours, a reversal has to undo the run that sent it too, but no plan
// that the broker has taken. Whatever else it shows is someone else's work, and stays.
fn original_after(unfinished: Entry, found: Records) -> List<Contents> {
  claim is_original_after(result, unfinished, found)

  if not unfinished.sent.any(plan => found.booking.holds(plan)) { return found.booking.contents() }
  listed = found.list.contents()
  was_taken = unfinished.sent.any(plan => are_the_same(plan, listed))
  if was_taken { listed } else { unfinished.original }
}

// Returns the containers that an unfinished run amended, and that going back to `original` leaves
// neither as they were before that run nor as the broker has them.
fn stranded_in(original: [Contents], unfinished: Entry, found: Records) -> List<Text> {
  amended = Set.of(unfinished.sent.flat_map(plan => differences(plan, unfinished.original)))
  unrestored = differences(original, unfinished.original).filter(number => amended.has(number))
  differences(original, found.list.contents()).filter(number => {
    found.booking.containers.any(container => container.number == number)
      and (unrestored.has(number) or unfinished.stranded.has(number))
  })
}

// If an unfinished run put the carrier as it is, the original is the broker's list if that's a plan
// of ours too, or else that run's. This leaves out a journal that's been edited to list a container
// twice in one plan.
spec fn is_original_after(original: [Contents], unfinished: Entry, found: Records) -> Bool {
  if unfinished.sent.all(plan => are_distinct(plan)) {
    if not any plan in unfinished.sent { found.booking.matches(plan) } {
      is_record_of(:carrier, original, found)
    } else if any plan in unfinished.sent { found.shows(:broker, plan) } {
      is_record_of(:broker, original, found)
    } else {
      original == unfinished.original
    }
  }
}

spec fn is_record_of(party: Party, contents: [Contents], found: Records) -> Bool {
  every number: Text { held_in(contents, number) == found.held(party, number) }
}

// While one of these is open, other runs for the same booking wait.
pub type Journal { file: Path, _lock: io.Lock }

pub data Unusable { reason: Text }

pub fn open(reference: Str) -> Journal {
  {
    folder = settings.path("XDG_STATE_HOME/furniture-amendments")
      else settings.path("HOME/.local/state/furniture-amendments")
      else fail settings.invalid("HOME", "it isn't set")
    io.make_private_folders(folder)

    name = reference.percent_encode()
    Journal { file: "{folder}/{name}.json", _lock: io.lock("{folder}/{name}.lock") }
  } catch e {
    fail Unusable { reason: "{e}" }
  }
}

pub fn Journal.read(self) -> Entry? {
  saved = io.read(@file) catch e {
    if e.reason is :missing { return none }
    fail Unusable { reason: "{e}" }
  }

  json.decode_saved<Entry>(saved) catch e { fail Unusable { reason: "{@file} is damaged: {e}" } }
}

pub fn Journal.save(self, entry: Entry) {
  claim if succeeds { io.save returned _ }

  io.save(@file, json.encode(entry)) catch e { fail Unusable { reason: "{e}" } }
}

// An entry that stays behind only costs the next run two empty amendments.
pub fn Journal.clear(self) {
  io.remove(@file) catch e { Log.line("amend: can't clear the journal: {e}") }
}
