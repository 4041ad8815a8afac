// What the tests of whole runs share.
import server/scenarios {
  Behavior, CommandResult, Peers, checkpoint, run_command, set_peer_behavior, write_file,
}
import ../demo
import ../drawn { Shipment }
import ../fake_servers { keeps_erring }
import ../main { with_servers }
import ../samples

with scenarios, Peers = fake_servers.after_a_drop()

// ## Where a test starts

// The demo's booking and file.
pub fn with_demo(story: fn()) {
  with_servers(() => {
    write_file("shipment.json", demo.file())
    Peers.shown = demo.shown()
    Peers.checks_loads = false
    story()
  })
}

// The same, with Hagen at Hamburg, Visser at Rotterdam, and both booked containers for Hamburg.
pub fn with_ports(story: fn()) {
  with_demo(() => {
    write_file("shipment.json", demo.file_and(demo.ports()))
    Peers.shown = demo.shown_with_ports()
    story()
  })
}

// The same, with the open container rerouted to Rotterdam.
pub fn with_reroute(story: fn()) {
  with_ports(() => {
    write_file("shipment.json", rerouted())
    story()
  })
}

// After a run that was ready, Visser's port and the reroute both change, so that no carton moves.
pub fn with_a_turn_to_antwerp(story: fn()) {
  with_reroute(() => {
    expect run().exit_code == 0
    write_file("shipment.json", rerouted().replace("Rotterdam", "Antwerp"))
    story()
  })
}

// E is too small for any set, so it stays empty when it's turned to Hamburg.
pub fn with_an_empty_container(story: fn()) {
  with_ports(() => {
    Peers.shown.booking.containers.push(samples.container("E", "", port: "Brest"))
    Peers.shown.booking.containers[2].max_kg = 1
    write_file("shipment.json", rerouted("E", "Hamburg"))
    story()
  })
}

// The broker has answered with errors, and may yet make that run's amendment.
pub fn with_a_late_amendment(story: fn()) {
  with_demo(() => {
    Peers.broker_script = keeps_erring()
    expect run().exit_code == 4
    story()
  })
}

pub fn with_shipment(shipment: Shipment, story: fn()) {
  with_servers(() => {
    write_file("shipment.json", shipment.file())
    Peers.shown = shipment.records()
    Peers.checks_loads = false
    story()
  })
}

// ## Files

pub const journal_file = "home/.local/state/furniture-amendments/SGN1.json"

pub fn rerouted(number: Str = "SGNU2000022", port: Str = "Rotterdam") -> Text {
  demo.file_and("{demo.ports()}, {demo.reroute(number, port)}")
}

pub fn demo_without(id: Str) -> Text {
  demo.file().lines().filter(line => not line.contains("\"{id}\"")).join("\n")
}

pub fn cancel(ids: Str) {
  write_file("shipment.json", demo.file_and(demo.cancelled(ids)))
}

// A set of `shipment_file`, for a test to draw.
pub type SetId = a | b | c | d | e

// ## Runs

pub fn run() -> CommandResult { run_command("shipment.json") }

// The broker refuses its amendment.
pub fn refused_run() -> CommandResult {
  Peers.broker_script = [:refuses]
  run()
}

// The carrier makes its amendment and the broker never does, which leaves the run unfinished.
pub fn run_with_503_from_the_broker() -> CommandResult {
  path = "/packing-lists/SGN1/amendments"
  set_peer_behavior("broker", Behavior { path, response: :status(503) })
  result = run()
  expect result.exit_code == 4
  set_peer_behavior("broker", Behavior { path })
  result
}

// Both servers make the amendment, but the run can't see that the broker has.
pub fn run_without_confirmation() {
  Peers.broker_script = [:accepts_then(:broker_unreadable)]
  expect run().exit_code == 4 and Peers.listed() == Peers.booked()
  Peers.is_broker_readable = true
}

// ## What the servers have

pub const demo_as_planned = "SGNU1000011: H-1 H-2, SGNU2000022: H-3 T-1 T-2"
pub const demo_as_at_first = "SGNU1000011: H-1 H-2, SGNU2000022: H-4 T-3 T-4"

pub const sealed_for_hamburg = "SGNU1000011 to Hamburg: H-1 H-2"

pub const for_rotterdam = "to Rotterdam: T-1 T-2 T-4"
pub const as_at_first_with_ports = "{sealed_for_hamburg}, SGNU2000022 to Hamburg: H-4 T-3 T-4"

// ## What a run prints

pub const needs_a_person =
  "NOT READY: nothing was amended, since a person has to settle this first.\n"

pub const demo_is_ready = "\nREADY: the carrier and the broker both show 16 cartons.\n"

pub const other_buyer =
  "Warning: SGNU1000011 is sealed, and the file gives another buyer for H-2.\n"

pub const other_cartons =
  "Warning: SGNU1000011 is sealed, and the file gives other cartons for H-1, H-2.\n"

pub const only_ports_differ =
  "  - SGNU2000022 goes to Antwerp at the carrier, and to Rotterdam at the broker\n"

pub fn may_stand(containers: Str, server: Str = "carrier") -> Text {
  "AN EARLIER RUN'S AMENDMENT MAY STILL STAND at the {server}, in {containers}.\n"
}

// The demo's shipment is ready, with these sets in the open container. Give that container's `port`
// if the booking has ports.
pub fn expect_ready(result: CommandResult, cartons: Int, sets: Str, port: Str? = none) {
  expect result.exit_code == 0 and result.stdout.ends_with("both show {cartons} cartons.\n")
  expect Peers.listed() == Peers.booked()
  expect Peers.booked() == match port {
    none => "SGNU1000011: H-1 H-2, SGNU2000022: {sets}"
    some(name) => "{sealed_for_hamburg}, SGNU2000022 to {name}: {sets}"
  }
}

// A run and a dry run each stop for a person with just these faults, and send nothing.
pub fn expect_a_stop(faults: [Str]) {
  since = checkpoint()
  stdout = needs_a_person + faults.map(fault => "  - {fault}\n").join("")
  expect run_command(each("shipment.json", "--dry-run shipment.json"))
    == CommandResult { exit_code: 1, stdout }
  expect since.outgoing_calls("POST").is_empty()
}

pub fn expect_the_plan_to_stand(result: CommandResult) {
  expect Peers.booked() == demo_as_planned and result.exit_code == 4
  expect result.stdout.contains(
    "MAY STILL STAND: someone else has changed the packing list since an earlier run amended SGNU2000022."
  )
}
