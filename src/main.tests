// These tests run the real main against a fake carrier and a fake broker, on a simulated machine.
// Those in runs/ do too, with a file for each subject.
import server/scenarios {
  Behavior, CommandResult, Peers, checkpoint, run_command, set_peer_behavior, write_file,
}
import ./demo { edited }
import ./drawn { Shipment }
import ./fake_servers { environment, shipment_file }
import ./model
import ./samples
import ./runs/helpers { run, with_demo, with_shipment }

with scenarios, Peers = fake_servers.after_a_drop()

pub fn with_servers(story: fn()) {
  variables = environment()
  scenarios.run(
    main,
    autostart: false,
    settings: variables.map(variable => variable[..]),
    files: [("shipment.json", shipment_file())],
    story,
  )
}

test "after a container is dropped, both servers are amended and the shipment is ready" {
  with_servers(() => {
    expect run() == CommandResult {
      stdout: """
        Booking SGN1, cutoff 2027-03-01

        S (sealed): 2 cartons, 30 of 100 kg, 1 of 2 m3
          Set  Buyer  Product  Due         Cartons  kg  m3
          f    Hagen  Bistro   2027-03-14        2  30   1

        Y: 4 cartons, 60 of 100 kg, 2 of 2 m3
          Set  Buyer  Product  Due         Cartons  kg  m3
          a    Hagen  Bistro   2027-03-10        2  30   1  from X
          b    Hagen  Bistro   2027-03-11        2  30   1

        Hagen will receive 2 sets later
          Set  Product  Due         Cartons  Reason
          c    Bistro   2027-03-12        2  no room
          e    Bistro   2027-03-13        2  no room

        Carton counts
          Container  Carrier  Broker
          S                2       2
          Y                4       4
          Total            6       6

        READY: the carrier and the broker both show 6 cartons.

        """,
    }

    expect Peers.booked() == "S: f, Y: a b" and Peers.listed() == "S: f, Y: a b"
    expect Peers.made == ["carrier", "broker"]
  })
}

test "a second run amends nothing, until production slips" {
  with_servers(() => {
    expect run().exit_code == 0 and run().exit_code == 0 and Peers.made.size == 2

    write_file("shipment.json", shipment_file(slipped: "b"))
    expect run().exit_code == 0
    expect Peers.booked() == "S: f, Y: a c" and Peers.listed() == "S: f, Y: a c"
  })
}

test "a dry run prints the plan, and amends nothing" {
  with_servers(() => {
    result = run_command("--dry-run shipment.json")
    expect result.exit_code == 0 and Peers.made.is_empty()
    expect result.stdout.contains("Hagen will receive 2 sets later")
    expect result.stdout.ends_with("This is only a plan. Nothing was amended.\n")
    expect not result.stdout.contains("READY")
  })
}

test "if every container is dropped, the list is emptied and nothing is ready" {
  with_servers(() => {
    Peers.shown = samples.records_of([], [samples.container("X", "a c")])
    result = run()
    expect result.exit_code == 1 and Peers.listed() == ""
    expect result.stdout.contains("Hagen will receive 5 sets later")
    expect result.stdout.ends_with("  - no set is aboard\n")
  })
}

// ## Drawn shipments

test "a drawn shipment ends up ready and within the rules, unless a person is needed" (
  shipment: Shipment,
) {
  (wanted, found) = (shipment.orders(), shipment.records())
  with_shipment(shipment, () => {
    result = run()
    if model.is_blocked(wanted, found) {
      expect result.exit_code == 1 and Peers.shown == found
      return
    }

    shown = copy Peers.shown
    model.expect_good_plan(wanted, found, shown.booking)
    model.expect_later_deliveries(wanted, shown.booking, result.stdout)
    model.expect_cancellations(wanted, found, shown.booking, result.stdout)
    model.expect_each_set_once(wanted, result.stdout)
    model.expect_warnings(wanted, shown, result.stdout)

    is_aboard = shown.booking.containers.any(container => not container.cartons.is_empty())
    expect model.is_ready(wanted, shown) == is_aboard
    expect result.stdout.contains("\nREADY") == is_aboard
    expect result.exit_code == if is_aboard { 0 } else { 1 }
  })
}

test "a dry run of a drawn shipment warns of each sealed set that isn't as the file has it" (
  shipment: Shipment,
) {
  (wanted, found) = (shipment.orders(), shipment.records())
  with_shipment(shipment, () => {
    result = run_command("--dry-run shipment.json")
    if not model.is_blocked(wanted, found) { model.expect_warnings(wanted, found, result.stdout) }
  })
}

test "a dry run of a drawn shipment prints the sets and the cancellations that a real one does" (
  shipment: Shipment,
) {
  with_shipment(shipment, () => {
    planned = run_command("--dry-run shipment.json").stdout.cut_text("This is only a plan.").0
    expect planned == run().stdout.cut_text("Carton counts").0
  })
}

// ## Runs that stop before they amend anything

test "a file that's missing or wrong is reported" {
  with_servers(() => {
    expect run_command("other.json")
      == CommandResult { exit_code: 2, stderr: "amend: \"other.json\": no such file or folder\n" }

    write_file("shipment.json", shipment_file("a a"))
    expect run()
      == CommandResult { exit_code: 2, stderr: "amend: shipment.json: set a is listed twice\n" }
  })
}

test "a misspelled name, an impossible date, a weight of 0 or a blank booking is reported" {
  with_demo(() => {
    (from, to, mistake) = each(
      (`"ready"`, `"raedy"`, "raedy"),
      ("2027-04-05", "2027-02-29", "sets[3].due"),
      (`"kg": 21`, `"kg": 0`, "must be more than 0 and at most 1000000"),
      (`"SGN1"`, `" "`, "can't be blank"),
    )
    write_file("shipment.json", edited(demo.file(), from, to))
    result = run_command(each("shipment.json", "--dry-run shipment.json"))
    expect result.exit_code == 2 and result.stdout == "" and result.stderr.contains(mistake)
  })
}

test "a missing setting is named" {
  scenarios.run(main, autostart: false, files: [("shipment.json", shipment_file())], () => {
    result = run()
    expect result.exit_code == 2 and result.stderr.contains("CARRIER_URL")
  })
}

test "nothing is amended unless both records can be read" {
  with_servers(() => {
    party = each("carrier", "broker")
    twice = `{"number": "X", "sealed": false, "max_kg": 1, "max_m3": 1, "cartons": []}`
    set_peer_behavior(
      party,
      each(
        Behavior { response: :down },
        Behavior { response: :stall },
        Behavior { response: :status(404) },
        Behavior { body: "<html>" },
        Behavior {
          body: "\{\"version\": 1, \"cutoff\": \"2027-03-01\", \"containers\": [{twice}, {twice}]\}",
        },
      ),
    )

    since = checkpoint()
    result = run()
    expect result.exit_code == 3 and result.stderr.contains("can't read the {party}'s record")
    expect result.stdout == "" and since.outgoing_calls("POST").is_empty()
  })
}
