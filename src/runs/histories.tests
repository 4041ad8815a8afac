// Drawn histories of several runs, with other people's changes in between.
import server/scenarios { Peers, write_file }
import ../cargo { set_ids }
import ../demo { with_parts }
import ../fake_servers { Event, Mood, keeps_erring, shipment_file }
import ../main { with_servers }
import ../model
import ../records { Booked, Booking, Party }
import ../samples
import ./helpers { SetId, run }

with scenarios, Peers = fake_servers.after_a_drop()

// ## No amendment is hidden

// A run, and what happens before it.
data Turn {
  happenings: List<Happening> where it.size <= 2,
  file: FileKind,
  carrier: Reply,
  broker: Reply,
}

type Happening =
  | arrives_late(Party)
  | rewritten(Party, Open, Load)
  | sealed(Party, Open)
  | dropped(Open)

table Open | number: Str {
  y        | "Y"
  z        | "Z"
}

table Load    | ids: Str {
  empty       | ""
  as_at_first | "b e"
  other       | "c"
}

table FileKind | ids: Str      | slipped: Str {
  plain        | "a b c d e f" | ""
  a_slips      | "a b c d e f" | "a"
  reordered    | "b e d a c f" | ""
  without_e    | "a b c d f"   | ""
}

type Reply = accepts | refuses | errs | makes_the_late_one

fn Reply.script(self) -> List<Mood> {
  match self {
    :accepts => []
    :refuses => [:refuses]
    :errs => keeps_erring()
    :makes_the_late_one => [:makes_the_late_one]
  }
}

fn Happening.happen(self, edit blame: model.Blame) {
  match self {
    :arrives_late(party) => Peers.make_late(party.name)
    :rewritten(party, open, load) => {
      Peers.meet(:rewritten(party, open.number, load.ids))
      blame.absolve(Peers.shown, party, open.number)
    }
    :sealed(:carrier, open) => Peers.meet(:sealed(open.number))
    :sealed(:broker, open) => Peers.meet(:sealed_at_broker(open.number))
    :dropped(open) => Peers.meet(:dropped(open.number))
  }

  blame.absolve_where_agreed(Peers.shown)
}

// What a turn adds if there are ports: someone else's change of one, and the file's.
data Routing {
  turned: (Party, Open, Harbor)?,
  port: Harbor,
  reroutes: List<Open> where it.size <= 2,
}

type Harbor = hamburg | brest

// Returns `file` with this turn's ports, after making its change.
fn Routing.apply(self, file: Str, edit blame: model.Blame) -> Text {
  if @turned is some((party, open, harbor)) {
    Peers.meet(:turned(party, open.number, harbor.name))
    blame.absolve(Peers.shown, party, open.number)
    blame.absolve_where_agreed(Peers.shown)
  }

  reroute = demo.reroute(@reroutes.map(open => open.number).join(" "), @port.name)
  with_parts(file, "{demo.ports_of([("Hagen", @port.name)])}, {reroute}")
}

// `routings` has one for each turn, or is empty for a booking with no ports.
fn expect_no_hidden_amendment(turns: [Turn], routings: [Routing]) {
  with_servers(() => {
    port: Text? = if routings.is_empty() { none } else { "hamburg" }
    kept = [samples.container("Z", "d", port: port), samples.container("Y", "b e", port: port)]
    Peers.shown = samples.records_of(kept, kept + [samples.container("X", "a c", port: port)])
    Peers.checks_loads = false

    var blame = model.Blame.new(Peers.shown), is_any_unfinished = false
    for at, turn in turns {
      for happening in turn.happenings { happening.happen(edit blame) }
      var file = shipment_file(turn.file.ids, turn.file.slipped)
      if routings.get(at) is some(routing) { file = routing.apply(file, edit blame) }
      write_file("shipment.json", file)
      Peers.carrier_script = turn.carrier.script()
      Peers.broker_script = turn.broker.script()
      result = run()
      if result.exit_code == 0 { blame = model.Blame.new(Peers.shown) }
      blame.absolve_where_agreed(Peers.shown)

      at_carrier = blame.set_apart(Peers.shown, :carrier)
      if result.exit_code == 1 {
        expect at_carrier.is_empty() and blame.set_apart(Peers.shown, :broker).is_empty()
      }

      // The line has all those at the carrier, and only follows a run that was unfinished.
      named = result.stdout.cut_text("MAY STILL STAND at the ").1
      if named is some(rest) {
        expect result.exit_code == 4 and is_any_unfinished
        expect at_carrier.all(number => rest.starts_with("carrier") and rest.contains(number))
      }

      is_any_unfinished = result.exit_code == 4 or (is_any_unfinished and result.exit_code == 1)
    }
  })
}

test "whatever came before, no run exits with 1 while an amendment of ours leaves the servers apart" (
  turns: [Turn; 4],
) {
  expect_no_hidden_amendment(turns, [])
}

test "whoever changes the ports, no run exits with 1 while our amendment leaves the servers apart" (
  turns: [Turn; 4],
  routings: [Routing; 4],
) {
  expect_no_hidden_amendment(turns, routings)
}

// ## No reversal undoes what the broker took

// A run, and what the broker does before it and during it.
data BrokersTurn { is_late_one_made: Bool, corrected: SetId?, slipped: SetId?, reply: BrokersReply }

type BrokersReply = accepts_unseen | errs | refuses(Aftermath) | makes_the_late_one(Aftermath)

type Aftermath = nothing | unreadable | corrected(SetId)

fn BrokersReply.script(self) -> List<Mood> {
  match self {
    :accepts_unseen => [:accepts_then(:broker_unreadable)]
    :errs => keeps_erring()
    :refuses(then) => [then.event().map(event => Mood.refuses_after(event)) else :refuses]
    :makes_the_late_one(then) => [
      then.event().map(event => Mood.makes_the_late_one_then(event)) else :makes_the_late_one,
    ]
  }
}

fn Aftermath.event(self) -> Event? {
  match self {
    :nothing => none
    :unreadable => :broker_unreadable
    :corrected(set) => :corrected_at_broker(set.name)
  }
}

// The containers where the booking doesn't have the sets that the broker last took from a run.
fn apart_from_declared(booking: Booking) -> List<Text> {
  booking.containers
    .filter(
      each => Peers.declared.get(each.number) is some(ids) and ids != set_ids(each.cartons).sorted()
    )
    .map(each => each.number)
}

test "whatever the broker does, no reversal knowingly undoes what it took, or hides a doubt" (
  turns: [BrokersTurn; 4],
) {
  with_servers(() => {
    kept = [samples.container("Z", "d b"), samples.container("Y", "c e")]
    Peers.shown = samples.records_of(kept, kept + [samples.container("X", "a")])
    Peers.checks_loads = false

    var is_any_unfinished = false
    for turn in turns {
      Peers.is_broker_readable = true
      if turn.is_late_one_made { Peers.make_late("broker") }
      if turn.corrected is some(set) { Peers.meet(:corrected_at_broker(set.name)) }
      write_file("shipment.json", shipment_file("a b d c e", turn.slipped?.name else ""))
      Peers.broker_script = turn.reply.script()

      found = copy Peers.shown.booking
      result = run()
      apart = apart_from_declared(Peers.shown.booking)
      if result.exit_code == 1 { expect apart.is_empty() }
      if result.stdout.contains("the broker refused") {
        if Peers.is_broker_readable {
          expect apart.all(number => apart_from_declared(found).has(number))
        } else if is_any_unfinished {
          expect result.exit_code == 4 and result.stdout.contains("Run this again")
        }
      } else {
        // A run that both servers have confirmed is finished, even if its last reading fails.
        is_any_unfinished = result.stdout.contains("didn't confirm")
      }
    }
  })
}

// ## No reversal makes up a port

// A run, with any port that the broker is given before it.
data RoutedTurn {
  relisted: Harbor?,
  reroute: Open?,
  slipped: SetId?,
  does_carrier_err: Bool,
  does_broker_err: Bool,
}

// Each turn has a port of its own to reroute to. The broker never accepts, and refuses the last.
test "whatever came before, a reversal only gives a container a port that the carrier has shown" (
  turns: [RoutedTurn; 3],
) {
  with_servers(() => {
    empty = Booked { ..samples.container("Z", "", port: "hamburg"), max_kg: 1 }
    Peers.shown = samples.agreed([empty, samples.container("Y", "a b", port: "hamburg")])
    var seen = Set<(Text, Text?)>()
    for at, turn in turns {
      for each in Peers.shown.booking.containers { seen.add((each.number, each.port)) }
      if turn.relisted is some(harbor) { Peers.meet(:turned(:broker, "Y", harbor.name)) }

      port = ["brest", "antwerp", "genoa"][at]
      hagens = if turn.reroute is some(:y) { port } else { "hamburg" }
      ports = demo.ports_of([("Hagen", hagens), ("Nowak", port)])
      reroute = turn.reroute.map(open => ", {demo.reroute(open.number, port)}") else ""
      file = shipment_file("a b c d e", turn.slipped?.name else "")
      write_file("shipment.json", with_parts(file, ports + reroute))

      is_last = at == turns.size - 1
      Peers.carrier_script = if turn.does_carrier_err and not is_last { keeps_erring() } else { [] }

      Peers.broker_script = if turn.does_broker_err and not is_last {
        keeps_erring()
      } else {
        [:refuses]
      }

      if run().stdout.contains("the broker refused") {
        expect Peers.shown.booking.containers.all(each => seen.has((each.number, each.port)))
      }
    }
  })
}
