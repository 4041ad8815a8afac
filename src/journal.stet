// Remembers a booking's amendments until both servers have accepted one. If a run is cut short
// between the two servers, only this says what the carrier held before.
import io
import json { Json }
import settings
import ./records {
  Booking, Contents, has_port, Party, Records, are_distinct, cartons_in, held_in, is_as_in, meets,
  port_given, port_in, with_ports, to_change,
}
import ./standing

pub data Entry {
  // What a reversal restores at the carrier.
  original: List<Contents>,
  // Each plan that a server may have received.
  sent: List<List<Contents>>,
  // The containers where `original` may itself include a part of one of those plans.
  stranded: List<Text> = [],
  // The containers that the plans' amendments named at the broker.
  named_at_broker: List<Text> = [],
  // The broker's list that the plans were to change. An older journal doesn't have it.
  original_list: List<Contents>? = none,
  // The ports that runs have found at the carrier, since it last showed someone else's work.
  routes: List<Route> = [],
}

pub data Route { number: Text, port: Text? }

Entry is Json {
  is_saved = true
  named_at_broker as "relisted"
  original_list as "listed"
}

// A run that was refused, and left nothing standing, leaves an entry with no plan.
pub fn is_unfinished(earlier: Entry?) -> Bool { earlier is some(entry) and entry.sent.size > 0 }

// Returns the entry to save before sending `target`.
pub fn next_entry(earlier: Entry?, found: Records, target: [Contents]) -> Entry {
  // No plan is forgotten that a server may have received.
  claim result.sent.has(copy target)
  claim if earlier is some(unfinished) {
    every plan in unfinished.sent { result.sent.has(plan) }
  }

  // A reversal restores what this run found at the carrier, unless an unfinished run put it there.
  claim match earlier {
    none => is_carriers_record(result.original, found)
    some(unfinished) => is_original_after(result.original, unfinished, found)
  }

  // It has a port for each container that has one now, since an amendment can't take one away.
  claim every container in found.booking.containers {
    container.port is none or port_given(result.original, container.number) is not none
  }

  // Each of those is one that the carrier has shown, and no other is ever recorded as one.
  claim every container in found.booking.containers {
    port = port_given(result.original, container.number)
    port is none
      or port == container.port
      or (earlier is some(unfinished) and unfinished.has_seen(container.number, port))
  }

  claim every route in result.routes {
    found.booking.port_of(route.number) == route.port
      or (earlier is some(unfinished) and unfinished.routes.has(route))
  }

  listed = found.list.contents()
  var named_at_broker = to_change(:broker, listed, target)
  unfinished = earlier else return Entry {
    original: found.booking.contents(),
    sent: [copy target],
    named_at_broker,
    original_list: listed,
  }

  original = original_after(unfinished, found)

  var sent = unfinished.sent
  sent.push_unique(copy target)
  for number in unfinished.named_at_broker { named_at_broker.push_unique(number) }

  var routes = found.booking.containers.map(each => Route { number: each.number, port: each.port })
  if unfinished.is_at_carrier(found.booking) {
    for route in unfinished.routes { routes.push_unique(route) }
  }

  Entry {
    original,
    sent,
    stranded: stranded_in(original, unfinished, found),
    named_at_broker,
    // The older list is kept, so that later runs see someone else's change too.
    original_list: if unfinished.is_overwritten(found) { unfinished.original_list } else { listed },
    routes,
  }
}

// If the carrier shows a plan of ours, a reversal has to undo the run that sent it too, but no plan
// that the broker has taken, or may have. Whatever else it shows is someone else's work, and stays.
fn original_after(unfinished: Entry, found: Records) -> List<Contents> {
  claim is_original_after(result, unfinished, found)
  claim unfinished.has_seen_ports(result, found.booking)

  booked = found.booking.contents()
  if not unfinished.is_at_carrier(found.booking) or unfinished.is_overwritten(found) {
    return booked
  }

  // The plan is restored, and not the broker's list, whose ports may not be the carrier's.
  first = unfinished.first_contents(found.booking)
  taken = unfinished.last_taken(found) else return first
  with_ports(taken, first)
}

// The journal has no port for a container that was booked since, or if it's from before there were
// ports. No run has turned that container, so the carrier still has its first port.
fn Entry.first_contents(self, booking: Booking) -> List<Contents> {
  with_ports(@original, booking.contents())
}

// Whether the carrier shows one of our plans.
fn Entry.is_at_carrier(self, booking: Booking) -> Bool {
  claim result == any plan in @sent { @is_shown(plan, booking) }

  first = @first_contents(booking)
  @sent.any(plan => booking.holds(with_ports(plan, first)))
}

// Whether the carrier has shown each port that the plan gives a booked container. If not, it never
// took the plan, so the broker was never asked, whatever it shows.
fn Entry.has_known_ports(self, plan: [Contents], booking: Booking) -> Bool {
  claim result == @has_seen_ports(plan, booking)

  booking.containers.all(each => {
    port = port_in(plan, each.number)
    port is none
      or port == each.port
      or port == port_in(@original, each.number)
      or @routes.has(Route { number: each.number, port })
  })
}

// Returns the latest of our plans that the broker shows. Only the containers that were named count,
// since a change to any other says nothing about our amendments.
fn Entry.last_taken(self, found: Records) -> List<Contents>? {
  claim if result is some(plan) { @sent.has(plan) and @is_taken(plan, found) }
  claim if @is_sound() and result is none {
    every plan in @sent { not @is_taken(plan, found) }
  }

  (listed, named) = (found.list.contents(), @named_at_either())
  @sent.last_where(plan => {
    @has_known_ports(plan, found.booking)
      and not to_change(:broker, listed, plan).any(number => named.has(number))
  })
}

// Whether someone else's change at the broker hides whether it made one of our amendments.
pub fn Entry.is_overwritten(self, found: Records) -> Bool {
  claim if @is_sound() {
    result
      == (not @is_listed_as_before(found) and every plan in @sent { not @is_taken(plan, found) })
  }

  named = @named_at_either()
  @changed_at_broker(found).any(number => named.has(number)) and @last_taken(found) is none
}

// Returns the containers that the broker no longer has as it did.
pub fn Entry.changed_at_broker(self, found: Records) -> List<Text> {
  claim if @is_sound() {
    every number: Text { result.has(number) == not @was_listed(found, number) }
  }

  now = found.list.contents()

  // With an older journal, the broker is supposed to have had what the carrier did.
  listed = @original_list else return to_change(:broker, now, @original)
    .filter(number => @original.any(each => each.number == number))

  // A container that has gained a port has changed too, unless there were no ports at the time.
  changed = to_change(:broker, now, listed)
  if @original.all(each => each.port is none) { return changed }
  changed + to_change(:broker, listed, now)
}

// Returns the containers that the plans' amendments named, at either server.
fn Entry.named_at_either(self) -> Set<Text> {
  claim every number: Text {
    if @names(number) { result.has(number) }
  }

  claim if @is_sound() {
    every number in result { @names(number) }
  }

  Set.of(@named_at_broker + @named_at_carrier())
}

pub fn Entry.named_at_carrier(self) -> List<Text> {
  @sent.flat_map(plan => to_change(:carrier, @original, plan))
}

// Returns the containers that an unfinished run amended, and that going back to `original` leaves
// neither as they were before that run nor as the broker has them.
fn stranded_in(original: [Contents], unfinished: Entry, found: Records) -> List<Text> {
  unrestored = standing.unrestored_in(unfinished, original)
  to_change(:broker, found.list.contents(), original).filter(number => {
    found.booking.containers.any(container => container.number == number) and unrestored.has(number)
  })
}

// The port that a container has with this plan. If the plan gives it none, it has the one that it
// had at first, and if the journal doesn't have that either, the one that it has now.
spec fn Entry.port_with(self, plan: [Contents], booking: Booking, number: Text) -> Text? {
  port_given(plan, number) else port_given(@original, number) else booking.port_of(number)
}

spec fn Entry.is_shown(self, plan: [Contents], booking: Booking) -> Bool {
  every each in booking.containers {
    is_permutation(each.cartons, held_in(plan, each.number))
      and has_port(:carrier, each.cartons, each.port, @port_with(plan, booking, each.number))
  }
}

spec fn Entry.is_copy_of(self, plan: [Contents], booking: Booking, contents: [Contents]) -> Bool {
  every number: Text {
    held_in(contents, number) == held_in(plan, number)
      and port_given(contents, number) == @port_with(plan, booking, number)
  }
}

// This only fails for a journal that's been edited to have a container twice in one list.
spec fn Entry.is_sound(self) -> Bool {
  are_distinct(@original)
    and @sent.all(plan => are_distinct(plan))
    and if @original_list is some(listed) { are_distinct(listed) }
}

spec fn Entry.names(self, number: Text) -> Bool {
  @named_at_broker.has(number) or any plan in @sent { not meets(:carrier, @original, plan, number) }
}

spec fn Entry.has_seen(self, number: Text, port: Text?) -> Bool {
  port == port_given(@original, number)
    or any route in @routes { route.number == number and route.port == port }
}

spec fn Entry.has_seen_ports(self, plan: [Contents], booking: Booking) -> Bool {
  every container in booking.containers {
    port = port_given(plan, container.number)
    port is none or port == container.port or @has_seen(container.number, port)
  }
}

spec fn Entry.is_taken(self, plan: [Contents], found: Records) -> Bool {
  @has_seen_ports(plan, found.booking) and every number: Text {
    if @names(number) { found.meets(:broker, plan, number) }
  }
}

spec fn Entry.was_listed(self, found: Records, number: Text) -> Bool {
  match @original_list {
    some(listed) => found.meets(:broker, listed, number)
      and (@original.all(each => each.port is none)
        or has_port(
          :broker,
          held_in(listed, number),
          port_given(listed, number),
          found.list.port_of(number),
        ))
    none => found.meets(:broker, @original, number) or @original.all(each => each.number != number)
  }
}

spec fn Entry.is_listed_as_before(self, found: Records) -> Bool {
  every number: Text {
    if @names(number) { @was_listed(found, number) }
  }
}

// If an unfinished run put the carrier as it is, the original is a plan of ours that the broker
// shows. It's only that run's original if the broker still has each named container as it did.
spec fn is_original_after(original: [Contents], unfinished: Entry, found: Records) -> Bool {
  if unfinished.is_sound() {
    if not any plan in unfinished.sent { unfinished.is_shown(plan, found.booking) } {
      is_carriers_record(original, found)
    } else if any plan in unfinished.sent { unfinished.is_taken(plan, found) } {
      any plan in unfinished.sent {
        unfinished.is_taken(plan, found) and unfinished.is_copy_of(plan, found.booking, original)
      }
    } else if unfinished.is_listed_as_before(found) {
      unfinished.is_copy_of(unfinished.original, found.booking, original)
    } else {
      is_carriers_record(original, found)
    }
  }
}

spec fn is_carriers_record(contents: [Contents], found: Records) -> Bool {
  every number: Text {
    held_in(contents, number) == found.booking.held(number)
      and port_given(contents, number) == found.booking.port_of(number)
  }
}

// While one of these is open, other runs for the same booking wait.
pub type Journal { file: Path, _lock: io.Lock }

pub data Unusable { reason: Text }

pub fn open(reference: Str) -> Journal {
  {
    folder = settings.path("XDG_STATE_HOME/furniture-amendments")
      else settings.path("HOME/.local/state/furniture-amendments")
      else fail settings.invalid("HOME", "it isn't set")
    io.make_private_folders(folder)

    name = reference.percent_encode()
    Journal { file: "{folder}/{name}.json", _lock: io.lock("{folder}/{name}.lock") }
  } catch e {
    fail Unusable { reason: "{e}" }
  }
}

pub fn Journal.read(self) -> Entry? {
  saved = io.read(@file) catch e {
    if e.reason is :missing { return none }
    fail Unusable { reason: "{e}" }
  }

  json.decode_saved<Entry>(saved) catch e { fail Unusable { reason: "{@file} is damaged: {e}" } }
}

pub fn Journal.save(self, entry: Entry) {
  claim if succeeds { io.save returned _ }

  io.save(@file, json.encode(entry)) catch e { fail Unusable { reason: "{e}" } }
}

// Forgets a run that was refused and left nothing standing, so that it isn't blamed for someone
// else's later change. An entry stays, for the next run to send its empty amendments.
pub fn Journal.put_back(self, earlier: Entry?) {
  @save(earlier else Entry { original: [], sent: [] }) catch e {
    Log.line("amend: can't update the journal: {e.reason}")
  }
}

// An entry that stays behind only costs the next run two empty amendments.
pub fn Journal.clear(self) {
  io.remove(@file) catch e { Log.line("amend: can't clear the journal: {e}") }
}
