// Remembers a booking's amendments until both servers have accepted one. If a run is cut short
// between the two servers, only this says what the carrier held before.
import io
import json { Json }
import settings
import ./records {
  Booking, Contents, Records, are_distinct, each_copy_holds, each_copy_meets, has_port, held_in,
  meets, port_given, port_in, to_change, to_turn, with_ports,
}

// What the runs before this one have left.
pub type PastRuns =
  // There were none, or both servers accepted the last one's plan.
  | finished
  // They were refused, and left nothing standing.
  | refused
  // One of them may have amended one server and not the other.
  | unfinished(Entry)

// An unfinished run's entry only lacks a plan if someone has edited the file.
pub fn PastRuns.may_have_amended(self) -> Bool {
  self is :unfinished(entry) and entry.sent.size > 0
}

pub data Entry {
  // What a reversal restores at the carrier.
  original: List<Contents>,
  // Each plan that a server may have received.
  sent: List<List<Contents>>,
  // The containers where `original` may itself include a part of one of those plans.
  stranded: List<Text> = [],
  // The containers that the plans' amendments named at the broker.
  named_at_broker: List<Text> = [],
  // The broker's list that the plans were to change. An older journal doesn't have it.
  original_list: List<Contents>? = none,
  // The ports that runs have found at the carrier, since it last showed someone else's work.
  routes: List<Route> = [],
}

pub data Route { number: Text, port: Text? }

Entry is Json {
  is_saved = true
  named_at_broker as "relisted"
  original_list as "listed"
}

// Returns the containers that the broker no longer has as it did.
pub fn Entry.changed_at_broker(self, found: Records) -> List<Text> {
  claim if @is_sound() {
    every number: Text { result.has(number) == not @was_listed(found, number) }
  }

  // A container that has gained a port has changed too.
  now = found.list.contents()
  first = @first_list(now)
  to_change(:broker, now, first) + to_turn(:broker, first, now)
}

// Returns the containers that the plans' amendments named, at either server.
pub fn Entry.named_at_either(self) -> Set<Text> {
  claim every number: Text {
    if @names(number) { result.has(number) }
  }

  claim if @is_sound() {
    every number in result { @names(number) }
  }

  Set.of(@named_at_broker + @named_at_carrier())
}

pub fn Entry.named_at_carrier(self) -> List<Text> {
  @sent.flat_map(plan => to_change(:carrier, @original, plan))
}

// ## Filling an entry's gaps
// An older journal has no broker's list, or no ports, and no journal has a container that was
// booked since. What an entry doesn't record is taken to have been as it is now.

// Returns what the carrier had before the unfinished runs.
pub fn Entry.first_booking(self, now: Booking) -> List<Contents> {
  with_ports(@original, now.contents())
}

// Returns what the broker had.
fn Entry.first_list(self, now: [Contents]) -> List<Contents> {
  proved require are_distinct(now)

  listed = @original_list else return supposed_list(@original, now)
  has_ports = @original.any(each => each.port is not none)
  if has_ports { listed } else { with_missing_ports(listed, now) }
}

// Without its list, the broker is supposed to have had what the carrier did.
fn supposed_list(booked: [Contents], now: [Contents]) -> List<Contents> {
  proved require are_distinct(now)

  claim every number: Text {
    if booked.all(each => each.number != number) {
      held_in(result, number) == held_in(now, number)
        and port_given(result, number) == port_given(now, number)
        and each_copy_holds(result, number, held_in(now, number))
    } else {
      held_in(result, number) == held_in(booked, number)
        and port_given(result, number) == (port_given(booked, number) else port_given(now, number))
        and each_copy_holds(result, number, held_in(now, number))
          == each_copy_holds(booked, number, held_in(now, number))
    }
  }

  claim every each in result { each.port == port_given(result, each.number) }

  others = now.filter(listed => booked.all(each => each.number != listed.number))
  with_missing_ports(booked, now) + others
}

// Unlike `with_ports`, this keeps both copies of a container that an edited journal has twice.
fn with_missing_ports(saved: [Contents], now: [Contents]) -> List<Contents> {
  claim result.size == saved.size
  claim every at, each in result {
    each.number == saved[at].number
      and each.cartons == saved[at].cartons
      and each.port == (port_given(saved, each.number) else port_given(now, each.number))
  }

  claim every each in result { each.port == port_given(result, each.number) }
  claim every number: Text { held_in(result, number) == held_in(saved, number) }

  saved.map(each => Contents {
    ..each,
    port: port_in(saved, each.number) else port_in(now, each.number),
  })
}

// ## The file

// While one of these is open, other runs for the same booking wait.
pub type Journal { file: Path, _lock: io.Lock }

pub data Unusable { reason: Text }

// This is how `PastRuns.refused` is saved. For `finished`, there's no file.
const saved_refusal = Entry { original: [], sent: [] }

pub fn open(reference: Str) -> Journal {
  {
    folder = settings.path("XDG_STATE_HOME/furniture-amendments")
      else settings.path("HOME/.local/state/furniture-amendments")
      else fail settings.invalid("HOME", "it isn't set")
    io.make_private_folders(folder)

    name = reference.percent_encode()
    Journal { file: "{folder}/{name}.json", _lock: io.lock("{folder}/{name}.lock") }
  } catch e {
    fail Unusable { reason: "{e}" }
  }
}

pub fn Journal.read(self) -> PastRuns {
  saved = io.read(@file) catch e {
    if e.reason is :missing { return :finished }
    fail Unusable { reason: "{e}" }
  }

  entry = json.decode_saved<Entry>(saved) catch e {
    fail Unusable { reason: "{@file} is damaged: {e}" }
  }

  if entry == saved_refusal { :refused } else { :unfinished(entry) }
}

pub fn Journal.save(self, entry: Entry) {
  claim if succeeds { io.save returned _ }

  io.save(@file, json.encode(entry)) catch e { fail Unusable { reason: "{e}" } }
}

// Forgets a run that was refused and left nothing standing, so that it isn't blamed for someone
// else's later change. The file stays, for the next run to send its empty amendments.
pub fn Journal.put_back(self, past: PastRuns) {
  @save(if past is :unfinished(entry) { entry } else { saved_refusal }) catch e {
    Log.line("amend: can't update the journal: {e.reason}")
  }
}

// An entry that stays behind only costs the next run two empty amendments.
pub fn Journal.clear(self) {
  io.remove(@file) catch e { Log.line("amend: can't clear the journal: {e}") }
}

// ## Terms for claims

// This only fails for a journal that's been edited to have a container twice in a plan, or in the
// broker's list.
pub spec fn Entry.is_sound(self) -> Bool {
  @sent.all(plan => are_distinct(plan))
    and if @original_list is some(listed) { are_distinct(listed) }
}

// If `original` has the container twice, a plan names it unless both copies are as planned.
pub spec fn Entry.names(self, number: Text) -> Bool {
  @named_at_broker.has(number) or any plan in @sent {
    not (meets(:carrier, @original, plan, number)
      and each_copy_meets(:carrier, @original, plan, number))
  }
}

pub spec fn Entry.was_listed(self, found: Records, number: Text) -> Bool {
  match @original_list {
    some(listed) => found.meets(:broker, listed, number)
      and (@original.all(each => each.port is none)
        or has_port(
          :broker,
          held_in(listed, number),
          port_given(listed, number),
          found.list.port_of(number),
        ))
    none => @original.all(each => each.number != number)
      or (found.meets(:broker, @original, number)
        and each_copy_holds(@original, number, found.list.held(number)))
  }
}
