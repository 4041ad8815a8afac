// How far back a reversal goes after an unfinished run.
import server/scenarios { Peers, write_file }
import ../demo
import ../drawn { Shipment }
import ../fake_servers { Mood, keeps_erring, shipment_file }
import ../main { with_servers }
import ../model
import ../orders
import ../records { Booked }
import ../samples
import ./helpers {
  as_at_first_with_ports, cancel, demo_as_at_first, demo_as_planned, expect_ready,
  expect_the_plan_to_stand, for_rotterdam, refused_run, rerouted, run, run_with_503_from_the_broker,
  run_without_confirmation, sealed_for_hamburg, with_a_late_amendment, with_demo, with_ports,
  with_reroute, with_shipment,
}

with scenarios, Peers = fake_servers.after_a_drop()

test "if the broker says yes and does nothing, its later refusal still reverses the carrier" {
  with_servers(() => {
    Peers.broker_script = [:ignores, :refuses]
    _ = run()
    expect run().exit_code == 1 and Peers.booked() == "S: f, Y: b e"
  })
}

test "a refusal also reverses what unfinished runs did, even if the plan has changed" {
  with_servers(() => {
    Peers.broker_script = keeps_erring() + keeps_erring() + [Mood.refuses]
    expect run().exit_code == 4

    write_file("shipment.json", shipment_file(slipped: each("", "b")))
    expect run().exit_code == 4
    expect run().exit_code == 1 and Peers.booked() == "S: f, Y: b e"
  })
}

test "if the plan itself takes the carrier back, a refusal doesn't say that nothing was amended" {
  with_servers(() => {
    Peers.broker_script = keeps_erring() + [Mood.refuses]
    expect run().exit_code == 4 and Peers.booked() == "S: f, Y: a b"

    write_file("shipment.json", shipment_file("b e a c f"))
    result = run()
    expect result.exit_code == 1 and Peers.booked() == "S: f, Y: b e"
    expect not result.stdout.contains("nothing was amended")
    expect result.stdout.contains("the carrier is back to what it had before an earlier run")
  })
}

// ## A broker that has made the amendment, or may have

test "a refusal doesn't reverse a plan that the broker took late" {
  with_servers(() => {
    Peers.broker_script = keeps_erring() + [Mood.refuses]
    expect run().exit_code == 4

    Peers.shown = samples.agreed(Peers.shown.booking.containers)
    write_file("shipment.json", shipment_file(slipped: "b"))
    expect run().exit_code == 1 and Peers.booked() == "S: f, Y: a b"
  })
}

test "a refusal doesn't undo an amendment that the broker makes during the run" {
  with_a_late_amendment(() => {
    cancel("T-2")
    Peers.broker_script = [:makes_the_late_one]
    expect run().exit_code == 1
    expect Peers.booked() == demo_as_planned and Peers.listed() == demo_as_planned
  })
}

test "a refusal doesn't undo an amendment that the broker has made and then corrected" {
  with_demo(() => {
    cancel("H-4")
    run_without_confirmation()
    Peers.meet(:corrected_at_broker("T-1"))
    for _ in 0..2 { expect_the_plan_to_stand(refused_run()) }

    expect_ready(run(), 16, "H-3 T-1 T-2")
  })
}

test "a refusal doesn't undo an amendment that the broker makes and corrects during the run" {
  with_a_late_amendment(() => {
    Peers.broker_script = [:makes_the_late_one_then(:corrected_at_broker("T-1"))]
    expect_the_plan_to_stand(run())
  })
}

test "a refusal leaves an earlier amendment if the broker has changed a container that it names" {
  with_demo(() => {
    _ = run_with_503_from_the_broker()
    Peers.meet(:corrected_at_broker(each("T-4", "T-1")))
    expect_the_plan_to_stand(refused_run())
  })
}

test "a correction from before the unfinished run doesn't stop the reversal" {
  with_demo(() => {
    if each(true, false) { Peers.meet(:corrected_at_broker("T-4")) }
    _ = run_with_503_from_the_broker()
    expect refused_run().exit_code == 1 and Peers.booked() == demo_as_at_first
  })
}

test "after a correction to another container, a refusal undoes just what the broker hasn't made" {
  with_servers(() => {
    kept = [samples.container("Y", "c e"), samples.container("Z", "b f")]
    Peers.shown = samples.records_of(kept, kept + [samples.container("X", "a")])
    write_file("shipment.json", shipment_file("a b c f e"))
    is_made = each(true, false)
    if is_made { run_without_confirmation() } else { _ = run_with_503_from_the_broker() }

    Peers.meet(:corrected_at_broker("b"))
    expect refused_run().exit_code == 1
    expect Peers.booked() == if is_made { "Y: a c, Z: b f" } else { "Y: c e, Z: b f" }
  })
}

test "a port that the broker has since given a container counts as a change" {
  with_reroute(() => {
    Peers.shown.list.containers[1].port = each<Text?>("Hamburg", none)
    _ = run_with_503_from_the_broker()
    Peers.meet(:turned(:broker, "SGNU2000022", "Brest"))
    expect refused_run().exit_code == 4 and Peers.booked().ends_with(for_rotterdam)
  })
}

// ## A broker that can't be read

test "if the broker refuses after an unfinished run, and then can't be read, the exit code is 4" {
  with_a_late_amendment(() => {
    Peers.broker_script = [
      each(
        Mood.makes_the_late_one_then(:broker_unreadable),
        Mood.refuses_after(:broker_unreadable),
      ),
    ]
    result = run()
    expect Peers.booked() == demo_as_at_first
    expect result.exit_code == 4 and result.stdout.contains("Run this again")

    Peers.is_broker_readable = true
    expect_ready(run(), 16, "H-3 T-1 T-2")
  })
}

test "if the broker refuses with no unfinished run, and then can't be read, the exit code is 1" {
  with_demo(() => {
    if each(true, false) { expect refused_run().exit_code == 1 }
    Peers.broker_script = [:refuses_after(:broker_unreadable)]
    expect run().exit_code == 1 and Peers.booked() == demo_as_at_first
  })
}

test "a reversal that's made while the broker can't be read is in doubt, even if it can be later" {
  with_a_late_amendment(() => {
    Peers.broker_script = [:refuses_after(:broker_unreadable)]
    Peers.carrier_script = [:accepts, :accepts_then(:broker_readable)]
    result = run()
    expect result.stdout.starts_with("Carton counts") and Peers.booked() == demo_as_at_first
    expect result.exit_code == 4 and result.stdout.contains("Run this again")
    expect refused_run().exit_code == 1
  })
}

// ## Someone else's change at the carrier

test "a refusal doesn't reverse what someone else did after an unfinished run" {
  with_servers(() => {
    Peers.broker_script = keeps_erring() + [Mood.refuses]
    expect run().exit_code == 4

    Peers.shown.booking.containers[1].cartons = samples.cartons_of("c")
    expect run().exit_code == 4 and Peers.booked() == "S: f, Y: c"
  })
}

test "a refusal says so if someone else's change leaves an unfinished run's amendment standing" {
  with_servers(() => {
    Peers.shown.booking.containers.push(samples.container("Z", ""))
    Peers.shown.booking.containers[2].max_m3 = 1
    Peers.broker_script = keeps_erring() + [Mood.refuses, Mood.refuses]
    write_file("shipment.json", shipment_file("a b c e f", slipped: "e"))
    expect run().exit_code == 4 and Peers.booked() == "S: f, Y: a b, Z: c"

    Peers.shown.booking.containers[2].cartons[0].kg = 21
    for _ in 0..2 {
      result = run()
      expect Peers.booked() == "S: f, Y: a b, Z: c" and result.exit_code == 4
      expect result.stdout.contains(
        "MAY STILL STAND: someone else has changed the booking since an earlier run amended Y, Z"
      )
    }

    expect run().exit_code == 0 and Peers.listed() == "S: f, Y: a b, Z: c"
  })
}

test "whatever happens between runs, a refusal that exits with 1 leaves no set where we moved it" (
  shipment: Shipment,
  errs_again: Bool,
) {
  found = shipment.records()
  with_shipment(shipment, () => {
    Peers.broker_script = keeps_erring()
    _ = run()

    reweighed = each("C0", "C1", "C2")
    for edit container in Peers.shown.booking.containers {
      if container.number != reweighed or container.cartons.is_empty() { continue }
      container.cartons[0].kg += 1
      Peers.shown.booking.version += 1
    }

    if errs_again {
      Peers.broker_script = keeps_erring()
      _ = run()
    }

    result = refused_run()
    if result.exit_code == 1 and result.stdout.contains("the broker refused") {
      expect model.has_no_move_of_its_own(Peers.shown, found)
    }
  })
}

// ## Ports

// SGNU4000044 is empty, and none of Visser's sets is made in time.
fn with_a_spare_container(story: fn()) {
  with_ports(() => {
    var kept = copy Peers.shown.booking.containers
    wanted = orders.parse(demo.file())
    kept[1].cartons = wanted.sets["H-3"].cartons + wanted.sets["H-4"].cartons
    kept.push(Booked { ..kept[1], number: "SGNU4000044", cartons: [] })
    Peers.shown.booking.containers = kept
    Peers.shown.list = samples.agreed(kept).list
    story()
  })
}

fn write_file_without_vissers_sets(parts: Str) {
  file = demo.file_and("{demo.ports()}, {parts}")
    .replace(`, "ready": "2027-01-25"`, "")
    .replace(`"buyer": "Tuinhuis Visser",`, `"buyer": "Tuinhuis Visser", "ready": "2027-01-25",`)
  write_file("shipment.json", file)
}

test "a reversal doesn't make a reroute that the carrier never took" {
  with_a_spare_container(() => {
    write_file_without_vissers_sets(demo.reroute("SGNU4000044", "Rotterdam"))
    Peers.carrier_script = keeps_erring()
    expect run().exit_code == 4

    write_file_without_vissers_sets(demo.cancelled("H-4"))
    _ = run_with_503_from_the_broker()

    expect refused_run().exit_code == 1
    expect Peers.booked()
      == "{sealed_for_hamburg}, SGNU2000022 to Hamburg: H-3 H-4, SGNU4000044 to Hamburg: "
  })
}

test "a reversal goes back to a reroute that both servers took, even if the broker was late" {
  with_reroute(() => {
    Peers.broker_script = keeps_erring()
    expect run().exit_code == 4

    write_file("shipment.json", rerouted().replace("Rotterdam", "Antwerp"))
    _ = run_with_503_from_the_broker()
    Peers.make_late("broker")
    expect refused_run().exit_code == 1 and Peers.booked().ends_with(for_rotterdam)
  })
}

test "a refusal turns back a container that was booked after an unfinished run" {
  with_reroute(() => {
    _ = run_with_503_from_the_broker()

    Peers.shown.booking.containers.push(samples.container("W", "", port: "Brest"))
    write_file("shipment.json", rerouted("W", "Hamburg"))
    for _ in 0..each(0, 1) { _ = run_with_503_from_the_broker() }
    expect refused_run().exit_code == 1
      and Peers.booked() == "{as_at_first_with_ports}, W to Brest: "
  })
}
