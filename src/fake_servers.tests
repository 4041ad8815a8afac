// A carrier and a broker for the tests that run the real main, with the sets of samples.tests.
import json { Json }
import server/scenarios { FakeResponse, PeerRequest, Peers, peer_address }
import ./cargo { set_ids }
import ./model
import ./records { Booking, Contents, Listed, Party, Records, port_in }
import ./samples { cartons_of, container, records_of }

// What a server does with an amendment. A script of these runs out into `accepts`.
pub type Mood =
  | accepts
  | refuses
  | ignores
  | accepts_without_reply
  | errs
  | asks_for_an_hour(status: Int)
  | refuses_after(Event)
  | accepts_then(Event)
  | makes_the_late_one
  | makes_the_late_one_then(Event)

// How often the command tries an amendment that meets an error, which is `web.Retry`'s default.
pub const attempts = 4

// A script that leaves one amendment unconfirmed.
pub fn keeps_erring() -> List<Mood> { List.filled(attempts, Mood.errs) }

// Something that happens to a container in the middle of a run, at the carrier unless it says so.
pub type Event =
  | sealed(Text)
  | dropped(Text)
  | emptied(Text)
  | sealed_at_broker(Text)
  | rewritten(Party, number: Text, ids: Text)
  | turned(Party, number: Text, port: Text)
  | corrected_at_broker(set: Text)
  | broker_unreadable
  | broker_readable

// `made` has the name of the server for each amendment that was made. A test whose sets aren't the
// samples, or whose reversal may restore a bad load, clears `checks_loads` and checks them itself.
// `late` has the last amendment that each server answered with an error, which it may yet make.
// `declared` has the sets that the broker last took for each container, from any amendment.
pub shared type FakeServers {
  pub shown: Records,
  pub carrier_script: List<Mood> = [],
  pub broker_script: List<Mood> = [],
  pub made: List<Text> = [],
  pub checks_loads: Bool = true,
  pub is_broker_readable: Bool = true,
  pub declared: Map<Text, List<Text>> = Map(),
  late: Map<Text, Amendment> = Map(),
}

// The carrier has dropped X, which the broker still lists, and S is sealed.
pub fn after_a_drop() -> FakeServers {
  kept = [container("S", "f", sealed: true), container("Y", "b e")]
  FakeServers { shown: records_of(kept, kept + [container("X", "a c")]) }
}

pub FakeServers is Peers {
  fn respond(edit self, request: PeerRequest) -> FakeResponse {
    expect request.header("authorization") == "Bearer {request.peer}-placeholder"

    match (request.peer[..], request.route) {
      ("carrier", ["GET", "bookings", "SGN1"]) => FakeResponse { body: json.encode(@shown.booking) }
      ("broker", ["GET", _, _]) if not @is_broker_readable => FakeResponse { status: 503 }
      ("broker", ["GET", "packing-lists", "SGN1"]) => FakeResponse {
        body: json.encode(@shown.list),
      }
      ("carrier", ["POST", "bookings", "SGN1", "amendments"])
        | ("broker", ["POST", "packing-lists", "SGN1", "amendments"]) => @amend(request)
      else => FakeResponse { status: 404 }
    }
  }
}

data Amendment is Json { version: Int, containers: List<Contents> }

fn FakeServers.amend(edit self, request: PeerRequest) -> FakeResponse {
  amendment = json.decode_strict<Amendment>(request.body) catch e { panic("not an amendment: {e}") }
  is_carrier = request.peer == "carrier"
  version = if is_carrier { @shown.booking.version } else { @shown.list.version }
  if amendment.version != version {
    return FakeResponse { status: 409, body: `{"error": "it has changed"}` }
  }

  edit script = if is_carrier { @carrier_script } else { @broker_script }
  mood = if script.is_empty() { Mood.accepts } else { script.remove(0) }
  match mood {
    :refuses => {
      // A record that won't even take an empty amendment is closed to the late one too.
      if amendment.containers.is_empty() { @late.swap_remove(request.peer) }
      return FakeResponse { status: 422, body: `{"error": "it's closed"}` }
    }
    :refuses_after(event) => {
      @meet(event)
      return FakeResponse { status: 422, body: `{"error": "it's closed"}` }
    }
    :ignores => return FakeResponse {}
    :errs => {
      @late[request.peer] = amendment
      return FakeResponse { status: 500 }
    }
    :makes_the_late_one | :makes_the_late_one_then(_) => {
      @make_late(request.peer)
      if mood is :makes_the_late_one_then(event) { @meet(event) }
      return FakeResponse { status: 409, body: `{"error": "it has changed"}` }
    }
    :asks_for_an_hour(status) => return FakeResponse { status, headers: [("retry-after", "3600")] }
    :accepts | :accepts_without_reply | :accepts_then(_) => {}
  }

  if is_carrier {
    amend_booking(edit @shown, amendment)
    expect_what_was_sealed_in(@shown, amendment)
    if @checks_loads { expect_good_loads(@shown.booking, amendment) }
  } else {
    @amend_list(amendment)
  }

  @made.push(request.peer)
  if mood is :accepts_then(event) { @meet(event) }
  FakeResponse { status: if mood is :accepts_without_reply { 0 } else { 200 } }
}

// Makes that server's late amendment, unless its record has changed since.
pub fn FakeServers.make_late(edit self, server: Str) {
  amendment = @late.swap_remove(server) else return
  if server == "carrier" {
    if amendment.version == @shown.booking.version { amend_booking(edit @shown, amendment) }
  } else if amendment.version == @shown.list.version {
    @amend_list(amendment)
  }
}

pub fn FakeServers.meet(edit self, event: Event) {
  edit shown = @shown
  match event {
    :sealed(number) => for edit each in shown.booking.containers {
      if each.number == number { each.sealed = true }
    }
    :emptied(number) => for edit each in shown.booking.containers {
      if each.number == number { each.cartons = [] }
    }
    :dropped(number) => shown.booking.containers.retain(each => each.number != number)
    :sealed_at_broker(number) => for edit each in shown.list.containers {
      if each.number == number { each.sealed = true }
    }
    :rewritten(:carrier, number, ids) => for edit each in shown.booking.containers {
      if each.number == number { each.cartons = cartons_of(ids) }
    }
    :rewritten(:broker, number, ids) => {
      port = port_in(shown.list.contents(), number)
      shown.list.containers.retain(each => each.number != number)
      shown.list.containers.push(Listed { number, sealed: false, cartons: cartons_of(ids), port })
    }
    :turned(:carrier, number, port) => for edit each in shown.booking.containers {
      if each.number == number { each.port = port }
    }
    :turned(:broker, number, port) => for edit each in shown.list.containers {
      if each.number == number { each.port = port }
    }
    :corrected_at_broker(set) => for edit each in shown.list.containers {
      if edit each.cartons.first_where(one => one.set == set) is some(carton) { carton.kg += 0.5 }
    }
    :broker_unreadable | :broker_readable => {
      @is_broker_readable = event is :broker_readable
      return
    }
  }

  if event is :sealed_at_broker(_)
      | :rewritten(:broker, _, _)
      | :turned(:broker, _, _)
      | :corrected_at_broker(_) {
    shown.list.version += 1
  } else {
    shown.booking.version += 1
  }
}

// The fakes don't protect a sealed container or a limit. They fail the test.
fn amend_booking(edit shown: Records, amendment: Amendment) {
  for change in amendment.containers {
    edit booked = shown.booking.containers.first_where(each => each.number == change.number)
      else panic("the carrier has no such container")
    expect not booked.sealed
    booked.cartons = change.cartons
    if change.port is not none { booked.port = change.port }
  }

  shown.booking.version += 1
}

// Once the broker has sealed a container, the carrier may only be taken back to what's in it.
fn expect_what_was_sealed_in(shown: Records, amendment: Amendment) {
  for listed in shown.list.containers.filter(each => each.sealed) {
    for change in amendment.containers.filter(each => each.number == listed.number) {
      expect model.are_alike(change.cartons, listed.cartons)
      expect change.port is none or change.port == listed.port or listed.cartons.is_empty()
    }
  }
}

fn expect_good_loads(booking: Booking, amendment: Amendment) {
  for booked in booking.containers {
    if not amendment.containers.any(change => change.number == booked.number) { continue }
    expect booked.cartons.sum(carton => carton.kg) <= booked.max_kg
    expect booked.cartons.sum(carton => carton.m3) <= booked.max_m3
  }

  aboard = booking.containers.flat_map(each => set_ids(each.cartons))
  expect Set.of(aboard).size == aboard.size
  expect booking.containers.all(each => each.cartons.size == 2 * set_ids(each.cartons).size)
}

fn FakeServers.amend_list(edit self, amendment: Amendment) {
  edit shown = @shown
  for change in amendment.containers {
    @declared[change.number] = set_ids(change.cartons).sorted()
    expect not shown.list.containers.any(each => each.number == change.number and each.sealed)
    port = change.port else port_in(shown.list.contents(), change.number)
    shown.list.containers.retain(each => each.number != change.number)
    if not change.cartons.is_empty() {
      shown.list.containers.push(Listed {
        number: change.number,
        sealed: false,
        cartons: change.cartons,
        port,
      })
    }
  }

  shown.list.version += 1
}

// The sets in each of the carrier's containers, and any port, as in "S: f, Y to Brest: a b".
pub fn FakeServers.booked(self) -> Text { summary(@shown.booking.contents()) }

pub fn FakeServers.listed(self) -> Text { summary(@shown.list.contents()) }

fn summary(containers: [Contents]) -> Text {
  containers
    .map(each => "{label(each)}: {set_ids(each.cartons).sorted().join(" ")}")
    .sorted()
    .join(", ")
}

fn label(container: Contents) -> Text {
  if container.port is some(port) { "{container.number} to {port}" } else { container.number }
}

pub fn environment() -> List<Text> {
  [
    "CARRIER_URL={peer_address("carrier")}",
    "CARRIER_TOKEN=carrier-placeholder",
    "BROKER_URL={peer_address("broker")}",
    "BROKER_TOKEN=broker-placeholder",
    "HOME=home",
  ]
}

// The file for `samples.orders_for(ids, slipped)`.
pub fn shipment_file(ids: Str = "a b c e f", slipped: Str = "") -> Text {
  var sets = List<Text>()
  for id in ids.words() {
    ready = if slipped.words().has(id) { `, "ready": "2027-03-02"` } else { "" }
    due = "2027-03-{10 + sets.size}"
    sets.push(
      "\{\"id\": \"{id}\", \"buyer\": \"Hagen\", \"product\": \"Bistro\", \"due\": \"{due}\"{ready}\}"
    )
  }

  table_carton = `{"contents": "table", "kg": 20, "m3": 0.4}`
  chair_carton = `{"contents": "chairs", "kg": 10, "m3": 0.6}`
  json.object()
    .put("booking", "SGN1")
    .raw("products", json.object().raw_list("Bistro", [table_carton, chair_carton]).finish())
    .raw_list("sets", sets)
    .finish()
}
