// Runs that the broker refuses, so that the carrier's amendment is reversed. restore_points.tests
// has how far back that goes after an unfinished run.
import server/scenarios { CommandResult, Peers, write_file }
import ../drawn { Shipment }
import ../fake_servers { Event, Mood, keeps_erring, shipment_file }
import ../main { with_servers }
import ../model
import ../samples
import ./helpers {
  as_at_first_with_ports, cancel, expect_ready, for_rotterdam, refused_run, run,
  run_with_503_from_the_broker, with_a_turn_to_antwerp, with_an_empty_container, with_demo,
  with_reroute, with_shipment,
}

with scenarios, Peers = fake_servers.after_a_drop()

test "if the broker refuses, the carrier's amendment is reversed" {
  with_servers(() => {
    original = copy Peers.shown
    expect refused_run() == CommandResult {
      exit_code: 1,
      stdout: """
        Carton counts
          Container  Carrier  Broker
          S                2       2
          Y                4       4
          X                0       4
          Total            6      10

        NOT READY: the broker refused (status 422, it's closed), so the carrier's amendment was reversed.
          - X has 0 cartons at the carrier, and 4 at the broker

        """,
    }

    expect Peers.made == ["carrier", "carrier"]
    expect Peers.shown.booking.containers == original.booking.containers
      and Peers.shown.list == original.list
  })
}

test "if the broker refuses and the carrier needed no amendment, nothing is reversed" {
  with_servers(() => {
    write_file("shipment.json", shipment_file("b e a c f"))
    result = refused_run()
    expect result.exit_code == 1 and Peers.made.is_empty()
    expect result.stdout.contains("so nothing was amended")
  })
}

test "a reversal puts a cancelled set back, and the report doesn't say that it was taken off" {
  with_demo(() => {
    cancel("H-4")
    if each(true, false) { _ = run_with_503_from_the_broker() }
    result = refused_run()
    expect result.exit_code == 1 and Peers.booked().ends_with("SGNU2000022: H-4 T-3 T-4")
    expect result.stdout.contains("  - set H-4 is in SGNU2000022, but is cancelled\n")
    expect not result.stdout.contains("Cancelled")
  })
}

test "a reversal that fails is reported" {
  with_servers(() => {
    Peers.carrier_script =
      [Mood.accepts] + List.filled(fake_servers.attempts, each(Mood.refuses, Mood.errs))
    result = refused_run()
    expect result.exit_code == 4 and Peers.booked() == "S: f, Y: a b"
    expect result.stdout.contains("THE CARRIER'S AMENDMENT MAY STILL STAND")
  })
}

test "a reversal that the carrier says yes to, and doesn't make, isn't called reversed" {
  with_servers(() => {
    Peers.carrier_script = [:accepts, :ignores]
    result = refused_run()
    expect result.exit_code == 4 and Peers.booked() == "S: f, Y: a b"
    expect result.stdout.contains("THE CARRIER'S AMENDMENT MAY STILL STAND")
  })
}

test "whatever fails, a broker that keeps refusing leaves the carrier as it was" {
  with_servers(() => {
    Peers.broker_script = List.filled(100, Mood.refuses)
    result = simulate(run)
    expect result.exit_code != 0
    if result.stdout.contains("was reversed") { expect Peers.booked() == "S: f, Y: b e" }

    expect run().exit_code == 1 and Peers.booked() == "S: f, Y: b e"
  })
}

test "whatever the shipment, a broker that refuses leaves the carrier as it was" (
  shipment: Shipment,
  errs_at_first: Bool,
) {
  (wanted, found) = (shipment.orders(), shipment.records())
  with_shipment(shipment, () => {
    if errs_at_first {
      Peers.broker_script = keeps_erring()
      _ = run()
    }

    result = refused_run()
    expect Peers.shown.list.containers == found.list.containers
    if result.stdout.contains("the broker refused") {
      expect result.exit_code == 1 and model.is_unchanged(Peers.shown.booking, found.booking)
    } else if not model.is_blocked(wanted, found) {
      // The broker had nothing to refuse, since it showed the plan already.
      expect model.is_ready(wanted, Peers.shown) or result.stdout.contains("no set is aboard")
    }
  })
}

// ## Ports

test "if the broker refuses a reroute, the carrier gets back its port and its cartons" {
  with_reroute(() => {
    expect refused_run().exit_code == 1 and Peers.booked() == as_at_first_with_ports
  })
}

test "a refusal reverses a change of port alone, even an earlier run's" {
  with_a_turn_to_antwerp(() => {
    if each(true, false) { _ = run_with_503_from_the_broker() }
    expect refused_run().exit_code == 1 and Peers.booked().ends_with(for_rotterdam)
  })
}

test "a refusal turns an empty container back" {
  with_an_empty_container(() => {
    if each(true, false) { _ = run_with_503_from_the_broker() }
    expect refused_run().exit_code == 1
      and Peers.booked() == "E to Brest: , {as_at_first_with_ports}"
  })
}

test "whatever fails, a broker that keeps refusing a reroute leaves the carrier as it was" {
  with_reroute(() => {
    Peers.broker_script = List.filled(100, Mood.refuses)
    expect simulate(run).exit_code != 0
    expect run().exit_code == 1 and Peers.booked() == as_at_first_with_ports
  })
}

// ## Seals and other changes during the run

test "a reversal goes ahead after a container is dropped, or one that it doesn't need is sealed" {
  with_servers(() => {
    Peers.shown.booking.containers[0].sealed = false
    Peers.shown.list.containers[0].sealed = false
    Peers.shown.booking.containers[0].max_m3 = 1
    write_file("shipment.json", shipment_file("f a b c e"))
    Peers.broker_script = [:refuses_after(each(Event.sealed("S"), Event.dropped("S")))]
    expect run().exit_code == 1 and Peers.booked().ends_with("Y: b e")
  })
}

test "a reversal never opens a sealed container, or undoes someone else's change" {
  with_servers(() => {
    (event, left) = each((Event.sealed("Y"), "S: f, Y: a b"), (Event.emptied("Y"), "S: f, Y: "))
    Peers.broker_script = [:refuses_after(event)]
    result = run()
    expect result.exit_code == 4 and Peers.booked() == left
    expect result.stdout.contains("THE CARRIER'S AMENDMENT MAY STILL STAND")
  })
}

test "a reversal never turns a sealed container, or undoes someone else's change of port" {
  with_a_turn_to_antwerp(() => {
    (event, port) = each(
      (Event.sealed("SGNU2000022"), "Antwerp"),
      (Event.turned(:carrier, "SGNU2000022", "Brest"), "Brest"),
    )
    Peers.broker_script = [:refuses_after(event)]
    expect run().exit_code == 4 and Peers.booked().contains("SGNU2000022 to {port}")
  })
}

test "if the broker seals a container that the carrier has changed, the reversal changes it back" {
  with_servers(() => {
    Peers.carrier_script = [:accepts_then(:sealed_at_broker("Y"))]
    result = run()
    expect result.exit_code == 1 and Peers.made == ["carrier", "carrier"]
    expect result.stdout.contains(
      "(status 409, it has changed), so the carrier's amendment was reversed"
    )
    expect Peers.booked() == "S: f, Y: b e" and Peers.listed() == "S: f, X: a c, Y: b e"

    // The servers agree about what was sealed in, so the next run plans around it.
    expect run().exit_code == 0
    expect Peers.booked() == "S: f, Y: b e" and Peers.listed() == "S: f, Y: b e"
  })
}

test "if the broker seals a container that the servers differed about, it's named and not reversed" {
  with_servers(() => {
    Peers.shown.list.containers[1].cartons = samples.cartons_of("b")
    Peers.carrier_script = [:accepts_then(:sealed_at_broker("Y"))]
    result = run()
    expect result.exit_code == 4 and Peers.booked() == "S: f, Y: a b"
    expect result.stdout.contains("  - Y has 4 cartons at the carrier, and 2 at the broker\n")
  })
}

test "a reversal doesn't take the carrier away from what the broker has just sealed in" {
  with_servers(() => {
    Peers.shown.list.containers[1].cartons = samples.cartons_of("a b")
    Peers.shown.list.containers[2].cartons = samples.cartons_of("c")
    Peers.carrier_script = [:accepts_then(:sealed_at_broker("Y"))]
    result = run()
    expect Peers.booked() == "S: f, Y: a b" and result.exit_code == 4
    expect result.stdout.contains("MAY STILL STAND: an amended container has been sealed since")

    expect run().exit_code == 0 and Peers.listed() == "S: f, Y: a b"
  })
}

test "after a new seal at the broker, a reversal only turns a container to the port that's sealed in" {
  with_a_turn_to_antwerp(() => {
    (sealed_for, exit_code, port) = each(("Rotterdam", 1, "Rotterdam"), ("Brest", 4, "Antwerp"))
    Peers.meet(:turned(:broker, "SGNU2000022", sealed_for))
    Peers.carrier_script = [:accepts_then(:sealed_at_broker("SGNU2000022"))]
    expect run().exit_code == exit_code and Peers.booked().contains("SGNU2000022 to {port}")
  })
}

test "a cancelled set that the broker seals in during the run goes back, and then gets the warning" {
  with_demo(() => {
    cancel("H-4")
    Peers.carrier_script = [:accepts_then(:sealed_at_broker("SGNU2000022"))]
    expect run().exit_code == 1

    result = run()
    expect_ready(result, 18, "H-4 T-3 T-4")
    expect result.stdout.contains(
      "SGNU2000022 is sealed, and the file cancels H-4, which will ship"
    )
    expect not result.stdout.contains("Cancelled")
  })
}

// The fake carrier fails the test if a sealed container gets anything but what was sealed in.
test "whatever the broker seals during a run, the carrier is reversed or the run says that it isn't" (
  shipment: Shipment,
) {
  found = shipment.records()
  with_shipment(shipment, () => {
    Peers.carrier_script = [:accepts_then(:sealed_at_broker(each("C0", "C1", "C2")))]
    result = run()
    if result.stdout.contains("the broker refused") {
      is_reversed = model.is_unchanged(Peers.shown.booking, found.booking)
      expect result.exit_code == if is_reversed { 1 } else { 4 }
    }
  })
}
