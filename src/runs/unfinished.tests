// Runs that follow one that may have amended one server and not the other.
import tasks
import server/scenarios {
  Behavior, CommandResult, Peers, checkpoint, read_file, run_command, wait, set_peer,
  set_peer_behavior, write_file,
}
import ../demo { edited }
import ../fake_servers { Mood, keeps_erring, shipment_file }
import ../main { with_servers }
import ../samples
import ./helpers {
  cancel, demo_without, expect_ready, for_rotterdam, journal_file, may_stand, needs_a_person,
  only_ports_differ, refused_run, run, run_with_503_from_the_broker, with_a_late_amendment,
  with_a_turn_to_antwerp, with_demo, with_reroute,
}

with scenarios, Peers = fake_servers.after_a_drop()

// ## Finishing it

test "if the broker doesn't confirm, nothing is reversed, and the next run finishes" {
  with_servers(() => {
    Peers.broker_script = keeps_erring()
    expect run().exit_code == 4 and Peers.made == ["carrier"]
    expect run().exit_code == 0 and Peers.listed() == "S: f, Y: a b"
  })
}

test "a change of port alone that the broker doesn't confirm is finished by the next run" {
  with_a_turn_to_antwerp(() => {
    expect run_with_503_from_the_broker().stdout.ends_with(only_ports_differ)
    result = run()
    expect_ready(result, 18, "T-1 T-2 T-4", port: "Antwerp")
    expect result.stdout.contains("\nSGNU2000022 to Antwerp (was Rotterdam): 10 cartons")
  })
}

test "the run that finishes a cancellation says where the set was" {
  with_demo(() => {
    cancel("T-4")
    expect not run_with_503_from_the_broker().stdout.contains("Cancelled")
    result = run()
    expect_ready(result, 16, "H-3 T-1 T-2")
    expect result.stdout.contains("\nCancelled: T-4 for Tuinhuis Visser, taken off SGNU2000022.\n")
  })
}

test "an amendment that arrives late can't spoil a shipment that's been called ready" {
  with_servers(() => {
    expect run().exit_code == 0

    write_file("shipment.json", shipment_file(slipped: "b"))
    set_peer_behavior("carrier", Behavior {
      path: "/bookings/SGN1/amendments",
      response: :late(25s),
    })

    expect run().exit_code == 4

    set_peer_behavior("carrier", Behavior { path: "/bookings/SGN1/amendments" })
    write_file("shipment.json", shipment_file())
    expect run().exit_code == 0
    wait(1m)
    expect Peers.booked() == "S: f, Y: a b" and Peers.listed() == "S: f, Y: a b"
  })
}

test "a closed packing list is no obstacle once production has caught up" {
  with_servers(() => {
    expect run().exit_code == 0

    Peers.broker_script = [:refuses, :refuses]
    write_file("shipment.json", shipment_file(slipped: "b"))
    expect run().exit_code == 1

    write_file("shipment.json", shipment_file())
    expect run().exit_code == 0 and read_file(journal_file) is none
  })
}

test "whatever fails, a run is only ready if both servers have the plan, and the next one finishes" {
  with_servers(() => {
    result = simulate(run)
    if result.exit_code == 0 or result.stdout.contains("\nREADY") {
      expect Peers.booked() == "S: f, Y: a b" and Peers.listed() == "S: f, Y: a b"
    }

    expect run().exit_code == 0
    expect Peers.booked() == "S: f, Y: a b" and Peers.listed() == "S: f, Y: a b"
  })
}

test "whatever fails, the next run finishes a reroute" {
  with_reroute(() => {
    if simulate(run).exit_code == 0 { expect Peers.listed().ends_with(for_rotterdam) }
    expect_ready(run(), 18, "T-1 T-2 T-4", port: "Rotterdam")
  })
}

test "whatever fails, the next run finishes a cancellation" {
  with_demo(() => {
    cancel("T-1")
    if simulate(run).stdout.contains("Cancelled") { expect not Peers.booked().contains("T-1") }
    expect_ready(run(), 16, "H-3 T-2 T-4")
  })
}

// ## Saying that its amendment may stand

test "a run that stops for a person says that an earlier amendment may stand" {
  with_demo(() => {
    _ = run_with_503_from_the_broker()
    write_file("shipment.json", demo_without("H-4"))
    since = checkpoint()
    expect run() == CommandResult {
      exit_code: 4,
      stdout: needs_a_person
        + "  - set H-4 is in SGNU2000022, but not in the shipment file\n"
        + may_stand("SGNU2000022"),
    }

    expect since.outgoing_calls("POST").is_empty()
  })
}

test "a run that the broker's seal stops warns of an earlier amendment, but a dry run doesn't" {
  with_demo(() => {
    _ = run_with_503_from_the_broker()
    Peers.shown.list.containers[1].sealed = true
    stopped =
      needs_a_person + "  - SGNU2000022 has 8 cartons at the carrier, and 10 at the broker\n"
    since = checkpoint()
    expect run() == CommandResult { exit_code: 4, stdout: stopped + may_stand("SGNU2000022") }
    expect run_command("--dry-run shipment.json") == CommandResult { exit_code: 1, stdout: stopped }
    expect since.outgoing_calls("POST").is_empty()
  })
}

test "a run that finds an unfinished run's container sealed at the broker leaves it for a person" {
  with_servers(() => {
    Peers.broker_script = keeps_erring()
    expect run().exit_code == 4

    Peers.shown.list.containers[1].sealed = true
    result = run()
    expect result.exit_code == 4 and Peers.made == ["carrier"]
    expect result.stdout.ends_with(
      "  - Y has different cartons at the carrier and at the broker\n" + may_stand("Y")
    )
  })
}

test "if the broker seals a container for its old port, the next run says that the reroute may stand" {
  with_a_turn_to_antwerp(() => {
    _ = run_with_503_from_the_broker()
    Peers.meet(:sealed_at_broker("SGNU2000022"))
    since = checkpoint()
    expect run() == CommandResult {
      exit_code: 4,
      stdout: needs_a_person + only_ports_differ + may_stand("SGNU2000022"),
    }

    expect since.outgoing_calls("POST").is_empty()
  })
}

test "each run that the carrier refuses says that an earlier amendment may stand" {
  with_demo(() => {
    _ = run_with_503_from_the_broker()
    write_file("shipment.json", edited(demo.file(), `"T-2",`, `"T-2", "ready": "2027-02-01",`))
    for _ in 0..2 {
      Peers.carrier_script = [:refuses]
      since = checkpoint()
      result = run()
      expect result.exit_code == 4 and result.stdout.ends_with(may_stand("SGNU2000022"))
      expect result.stdout.contains("the carrier refused (status 422, it's closed), so nothing was")
      expect since.outgoing_calls("POST").size == 1 and Peers.made == ["carrier"]
    }
  })
}

test "a run that the carrier refuses because an earlier amendment has just arrived says so" {
  with_servers(() => {
    Peers.carrier_script = keeps_erring() + [Mood.makes_the_late_one]
    expect run().exit_code == 4

    write_file("shipment.json", shipment_file(slipped: "b"))
    result = run()
    expect result.exit_code == 4 and result.stdout.ends_with(may_stand("Y"))
  })
}

test "an amendment that the broker makes after a reversal is owned up to, even if it's corrected" {
  with_a_late_amendment(() => {
    expect refused_run().exit_code == 1
    Peers.make_late("broker")
    if each(false, true) { Peers.meet(:corrected_at_broker("T-1")) }

    write_file("shipment.json", each(demo.file_and(demo.cancelled("T-2")), demo_without("T-1")))
    result = refused_run()
    expect result.exit_code == 4 and result.stdout.ends_with(may_stand("SGNU2000022", "broker"))
  })
}

test "an earlier amendment's containers are named in the booking's order, whatever else is booked" {
  with_servers(() => {
    Peers.shown.booking.containers.insert(0, samples.container("Z", ""))
    Peers.shown.booking.containers[0].max_m3 = 1
    _ = run_with_503_from_the_broker()

    Peers.shown.booking.containers.push(samples.container("W", "e"))
    write_file("shipment.json", shipment_file(slipped: "b"))
    Peers.carrier_script = [:refuses]
    expect run().stdout.ends_with(may_stand("Z, Y"))

    write_file("shipment.json", shipment_file("b"))
    Peers.shown.booking.containers.remove(0)
    expect run().stdout.ends_with(may_stand("Y"))
  })
}

test "a refused run goes by its first reading if it can't get a second" {
  with_servers(() => {
    _ = run_with_503_from_the_broker()
    write_file("shipment.json", shipment_file(slipped: "b"))
    Peers.carrier_script = [:refuses]
    set_peer_behavior("carrier", Behavior {
      path: "/bookings/SGN1/amendments",
      response: :slow(5s),
    })

    (result, _) = tasks.all(run, () => {
      _ = tasks.sleep(2s)
      set_peer("broker", :down)
    })

    expect result.exit_code == 4 and result.stdout.starts_with("No carton counts")
    expect result.stdout.ends_with(may_stand("Y"))
  })
}

type FirstRun = reversed | refused | made_afterwards

test "nothing is said of an amendment that was reversed or refused, or that both servers have" {
  with_demo(() => {
    match each(FirstRun.all) {
      :reversed => { expect refused_run().exit_code == 1 }
      :refused => {
        Peers.carrier_script = [:refuses]
        expect run().exit_code == 1
      }
      :made_afterwards => {
        _ = run_with_503_from_the_broker()
        Peers.shown = samples.agreed(Peers.shown.booking.containers)
      }
    }

    write_file("shipment.json", demo_without("T-1"))
    result = run()
    expect result.exit_code == 1 and result.stdout.starts_with(needs_a_person)
    expect result.stdout.ends_with("but not in the shipment file\n")
  })
}

test "someone else's change isn't put down to a run that was refused or reversed" {
  with_servers(() => {
    if each(true, false) {
      Peers.carrier_script = [:refuses]
    } else {
      Peers.broker_script = [:refuses]
    }

    expect run().exit_code == 1

    Peers.shown.booking.containers[1] = samples.container("Y", "c", sealed: true)
    expect run() == CommandResult {
      exit_code: 1,
      stdout: needs_a_person + "  - Y has 2 cartons at the carrier, and 4 at the broker\n",
    }

    Peers.shown.booking.containers[1].sealed = false
    expect refused_run().exit_code == 1 and Peers.booked() == "S: f, Y: c"
  })
}
