// These tests run the real main against a fake carrier and a fake broker, on a simulated machine.
// Those in runs/ do too, with a file for each subject.
import server/scenarios {
  Behavior, CommandResult, Peers, checkpoint, run_command, set_peer_behavior, write_file,
}
import ./demo { edited }
import ./drawn { Shipment }
import ./fake_servers { environment, shipment_file }
import ./model
import ./samples
import ./runs/helpers {
  cancel, demo_is_ready, demo_without, expect_ready, needs_a_person, other_buyer, other_cartons,
  run, with_demo, with_ports, with_shipment,
}

with scenarios, Peers = fake_servers.after_a_drop()

pub fn with_servers(story: fn()) {
  variables = environment()
  scenarios.run(
    main,
    autostart: false,
    settings: variables.map(variable => variable[..]),
    files: [("shipment.json", shipment_file())],
    story,
  )
}

test "after a container is dropped, both servers are amended and the shipment is ready" {
  with_servers(() => {
    expect run() == CommandResult {
      stdout: """
        Booking SGN1, cutoff 2027-03-01

        S (sealed): 2 cartons, 30 of 100 kg, 1 of 2 m3
          Set  Buyer  Product  Due         Cartons  kg  m3
          f    Hagen  Bistro   2027-03-14        2  30   1

        Y: 4 cartons, 60 of 100 kg, 2 of 2 m3
          Set  Buyer  Product  Due         Cartons  kg  m3
          a    Hagen  Bistro   2027-03-10        2  30   1  from X
          b    Hagen  Bistro   2027-03-11        2  30   1

        Hagen will receive 2 sets later
          Set  Product  Due         Cartons  Reason
          c    Bistro   2027-03-12        2  no room
          e    Bistro   2027-03-13        2  no room

        Carton counts
          Container  Carrier  Broker
          S                2       2
          Y                4       4
          Total            6       6

        READY: the carrier and the broker both show 6 cartons.

        """,
    }

    expect Peers.booked() == "S: f, Y: a b" and Peers.listed() == "S: f, Y: a b"
    expect Peers.made == ["carrier", "broker"]
  })
}

test "a second run amends nothing, until production slips" {
  with_servers(() => {
    expect run().exit_code == 0 and run().exit_code == 0 and Peers.made.size == 2

    write_file("shipment.json", shipment_file(slipped: "b"))
    expect run().exit_code == 0
    expect Peers.booked() == "S: f, Y: a c" and Peers.listed() == "S: f, Y: a c"
  })
}

test "a dry run prints the plan, and amends nothing" {
  with_servers(() => {
    result = run_command("--dry-run shipment.json")
    expect result.exit_code == 0 and Peers.made.is_empty()
    expect result.stdout.contains("Hagen will receive 2 sets later")
    expect result.stdout.ends_with("This is only a plan. Nothing was amended.\n")
    expect not result.stdout.contains("READY")
  })
}

test "if every container is dropped, the list is emptied and nothing is ready" {
  with_servers(() => {
    Peers.shown = samples.records_of([], [samples.container("X", "a c")])
    result = run()
    expect result.exit_code == 1 and Peers.listed() == ""
    expect result.stdout.contains("Hagen will receive 5 sets later")
    expect result.stdout.ends_with("  - no set is aboard\n")
  })
}

// ## Reversal

test "if the carrier seals a container that it has changed, the broker still gets its amendment" {
  with_servers(() => {
    Peers.carrier_script = [:accepts_then(:sealed("Y"))]
    expect run().exit_code == 0
    expect Peers.booked() == "S: f, Y: a b" and Peers.listed() == "S: f, Y: a b"
  })
}

// ## A file that disagrees with what's sealed in

fn with_table_top(kg: Str, m3: Str = "0.55") -> Text {
  edited(demo.file(), `"kg": 62, "m3": 0.55`, "\"kg\": {kg}, \"m3\": {m3}")
}

test "a sealed container that's over a limit by the file stops a run, and a dry run" {
  with_demo(() => {
    (kg, m3, load) = each(
      ("162", "0.55", "537 kg and 5 m3"),
      ("143.501", "0.55", "500.002 kg and 5 m3"),
      ("62", "1.051", "337 kg and 6.002 m3"),
    )
    write_file("shipment.json", with_table_top(kg, m3))
    fault = "SGNU1000011 is sealed, and by the file holds {load}, but takes only 500 kg and 6 m3"

    since = checkpoint()
    expect run_command(each("shipment.json", "--dry-run shipment.json"))
      == CommandResult { exit_code: 1, stdout: "{needs_a_person}  - {fault}\n" }
    expect since.outgoing_calls("POST").is_empty()
  })
}

test "a sealed container that's exactly at a limit by the file is ready" {
  with_demo(() => {
    write_file("shipment.json", with_table_top("143.5"))
    result = run()
    expect result.exit_code == 0 and result.stdout.ends_with(demo_is_ready)
    expect result.stdout.contains("SGNU1000011 (sealed): 8 cartons, 337 of 500 kg, 5 of 6 m3\n")
    expect result.stdout.contains("no room\n\n{other_cartons}\nCarton counts\n")
  })
}

test "if a sealed container is over by the servers' figures too, only theirs are given" {
  with_demo(() => {
    write_file("shipment.json", with_table_top("162"))
    Peers.shown.booking.containers[0].max_m3 = 4
    expect run().stdout
      == "{needs_a_person}  - SGNU1000011 holds 337 kg and 5 m3, but takes only 500 kg and 4 m3\n"
  })
}

// Gives H-1 and H-2 a product of their own.
fn with_own_product(file: Str, cartons: Str) -> Text {
  edited(file, `"products": {`, `"products": {"Hội An dining 2026": [` + cartons + "],")
    .replace(`dining", "due": "2027-02-22"`, `dining 2026", "due": "2027-02-22"`)
}

test "sealed sets that were packed differently can be given a product of their own" {
  with_demo(() => {
    armchairs = `{"contents": "4 armchairs", "kg": 44, "m3": 0.9}`
    as_packed = [
      `{"contents": "table top", "kg": 62, "m3": 0.55}`,
      `{"contents": "table legs", "kg": 18.5, "m3": 0.15}`,
      armchairs,
      armchairs,
    ]
    write_file("shipment.json", with_own_product(with_table_top("162"), as_packed.join(", ")))
    result = run()
    expect result.exit_code == 0 and result.stdout.ends_with(demo_is_ready)
    expect not result.stdout.contains("Warning")
  })
}

test "an open container that's over a limit by the file isn't a fault of a refused run" {
  with_demo(() => {
    Peers.shown = samples.agreed([Peers.shown.booking.containers[1]])
    write_file("shipment.json", with_table_top("162"))
    Peers.carrier_script = [:refuses]
    expect run().stdout.ends_with("so nothing was amended.\n")
  })
}

test "another buyer or other cartons for a sealed set get a warning, and change nothing" {
  with_demo(() => {
    resold = edited(
      demo.file(),
      `"H-2", "buyer": "Hagen Gartenmöbel"`,
      `"H-2", "buyer": "Tuinhuis Visser"`,
    )
    write_file("shipment.json", edited(resold, "table legs", "table frame"))
    warnings = "no room\n\n{other_buyer}{other_cartons}\n"

    dry_run = run_command("--dry-run shipment.json")
    expect dry_run.exit_code == 0 and dry_run.stdout.contains(warnings + "This is only a plan.")

    result = run()
    expect result.exit_code == 0 and result.stdout.ends_with(demo_is_ready)
    expect result.stdout.contains(warnings + "Carton counts\n")
    expect Peers.shown.booking.containers[0] == demo.shown().booking.containers[0]
    expect Peers.shown.list.containers[0] == demo.shown().list.containers[0]
  })
}

test "another buyer for a set that isn't sealed in, or another due date, gets no warning" {
  with_demo(() => {
    h1 = `"H-1", "buyer": "Hagen Gartenmöbel", "product": "Hội An dining", "due": "2027-02-2`
    (from, to) = each(
      (`"T-4", "buyer": "Tuinhuis Visser"`, `"T-4", "buyer": "Hagen Gartenmöbel"`),
      (h1 + "2", h1 + "3"),
    )
    write_file("shipment.json", edited(demo.file(), from, to))
    result = run()
    expect result.exit_code == 0 and not result.stdout.contains("Warning")
  })
}

test "a sealed set that the file says isn't made ships with no warning" {
  with_demo(() => {
    write_file("shipment.json", edited(demo.file(), `"H-1",`, `"H-1", "ready": "2027-03-01",`))
    result = run()
    expect_ready(result, 16, "H-3 T-1 T-2")
    expect not result.stdout.contains("Warning")
  })
}

test "a mistake in editing a sealed set is refused" {
  with_demo(() => {
    h1 = `"H-1", "buyer": "Hagen Gartenmöbel", "product": "Hội An dining`
    h2 =
      `{"id": "H-2", "buyer": "Tuinhuis Visser", "product": "Hội An dining", "due": "2027-02-22"}`
    (file, arguments, mistake) = each(
      (with_table_top("143.5001"), "shipment.json", "at most 3 digits"),
      (
        edited(demo.file(), `03-22"}`, `03-22"}, ` + h2),
        "shipment.json",
        "set H-2 is listed twice",
      ),
      (
        edited(demo.file(), h1, h1 + " 2026"),
        "--dry-run shipment.json",
        "isn't among the products",
      ),
      (with_own_product(demo.file(), ""), "shipment.json", "needs at least one carton"),
    )
    write_file("shipment.json", file)
    result = run_command(arguments)
    expect result.exit_code == 2 and result.stdout == "" and result.stderr.contains(mistake)
  })
}

// ## Cancellations

test "a mistake in the cancellations is refused" {
  with_demo(() => {
    hagen_only = demo.ports_of([("Hagen Gartenmöbel", "Hamburg")])
    (parts, mistake) = each(
      (demo.cancelled("H-4 H-9"), "H-9 is cancelled, but isn't among the sets"),
      (demo.cancelled("t-3"), "t-3 is cancelled, but isn't among the sets"),
      (demo.cancelled("H-4 T-3 H-4"), "H-4 is cancelled twice"),
      ("{hagen_only}, {demo.cancelled("T-1 T-2 T-3 T-4")}", "Tuinhuis Visser has no port"),
    )
    write_file("shipment.json", demo.file_and(parts))
    expect run_command(each("shipment.json", "--dry-run shipment.json"))
      == CommandResult { exit_code: 2, stderr: "amend: shipment.json: {mistake}\n" }
  })
}

test "an empty list of cancellations is the same as none" {
  with_demo(() => {
    without = run()
    Peers.shown = demo.shown()
    cancel("")
    expect run() == without
  })
}

test "the cancellations come between the later deliveries and the warnings, in a dry run too" {
  with_demo(() => {
    file = demo.file_and(demo.cancelled("T-3"))
    write_file("shipment.json", edited(file, "table legs", "table frame"))
    result = run_command(each("shipment.json", "--dry-run shipment.json"))
    cancelled = "Cancelled: T-3 for Tuinhuis Visser, taken off SGNU2000022.\n"
    expect result.exit_code == 0 and result.stdout.count("T-3") == 1
    expect result.stdout.contains("no room\n\n{cancelled}\n{other_cartons}\n")
  })
}

test "a cancelled set's room goes to another, and its line can then be deleted" {
  with_demo(() => {
    cancel("T-1")
    dry_run = run_command("--dry-run shipment.json")
    expect dry_run.exit_code == 0 and Peers.made.is_empty()

    first = run()
    expect_ready(first, 16, "H-3 T-2 T-4")
    for result in [dry_run, first] {
      expect result.stdout.contains("\nSGNU2000022: 8 cartons, 238.5 of 500 kg, 4.5 of 6 m3\n")
      expect result.stdout.contains("""
        Hagen Gartenmöbel will receive 1 set later
          Set  Product        Due         Cartons  Reason
          H-4  Hội An dining  2027-04-05        4  no room

        Tuinhuis Visser will receive 1 set later
          Set  Product        Due         Cartons  Reason
          T-3  Đà Lạt bistro  2027-03-01        2  not made until 2027-01-25

        Cancelled: T-1 for Tuinhuis Visser, taken off SGNU3000033.

        """)
    }

    since = checkpoint()
    expect run().stdout.contains("\n\nCancelled: T-1 for Tuinhuis Visser.\n\n")

    write_file("shipment.json", demo_without("T-1"))
    last = run()
    expect_ready(last, 16, "H-3 T-2 T-4")
    expect not last.stdout.contains("Cancelled") and since.outgoing_calls("POST").is_empty()
  })
}

test "a set that's no longer cancelled gets room like any other" {
  with_demo(() => {
    cancel("T-1")
    expect run().exit_code == 0

    cancel("")
    result = run()
    expect_ready(result, 16, "H-3 T-1 T-2")
    expect result.stdout.lines().any(line => line.starts_with("  T-1") and line.ends_with("added"))
    expect not result.stdout.contains("Cancelled")
  })
}

test "several cancellations are listed in the order of the sets" {
  with_demo(() => {
    cancel("T-3 H-4 H-3")
    result = run()
    expect_ready(result, 18, "T-1 T-2 T-4")
    expect result.stdout.contains("""
      No buyer has anything to receive later.

      Cancelled: H-3 for Hagen Gartenmöbel, taken off SGNU3000033.
      Cancelled: H-4 for Hagen Gartenmöbel, taken off SGNU2000022.
      Cancelled: T-3 for Tuinhuis Visser, taken off SGNU2000022.

      Carton counts
      """)
  })
}

test "a cancelled set's room doesn't go to another port's set" {
  with_ports(() => {
    write_file("shipment.json", demo.file_and("{demo.ports()}, {demo.cancelled("H-4 T-2")}"))
    result = run()
    expect_ready(result, 10, "H-3", port: "Hamburg")
    expect result.stdout.contains("""
      Tuinhuis Visser will receive 3 sets later
        Set  Product        Due         Cartons  Reason
        T-1  Hội An dining  2027-03-01        4  no container for Rotterdam
        T-3  Đà Lạt bistro  2027-03-01        2  not made until 2027-01-25
        T-4  Hội An dining  2027-03-22        4  no container for Rotterdam

      Cancelled: H-4 for Hagen Gartenmöbel, taken off SGNU2000022.
      Cancelled: T-2 for Tuinhuis Visser, taken off SGNU3000033.
      """)
  })
}

test "a cancelled set that's sealed in ships with a warning, and the others are still taken off" {
  with_demo(() => {
    (at_carrier, at_broker) = each((true, true), (true, false), (false, true))
    Peers.shown.booking.containers[0].sealed = at_carrier
    Peers.shown.list.containers[0].sealed = at_broker
    cancel("H-2 T-1")
    dry_run = run_command("--dry-run shipment.json")
    result = run()
    expect_ready(result, 16, "H-3 T-2 T-4")
    for stdout in [dry_run.stdout, result.stdout] {
      expect stdout.count("\n  H-2 ") == 1 and stdout.contains("""
        not made until 2027-01-25

        Cancelled: T-1 for Tuinhuis Visser, taken off SGNU3000033.

        Warning: SGNU1000011 is sealed, and the file cancels H-2, which will ship anyway.

        """)
    }
  })
}

// ## Drawn shipments

test "a drawn shipment ends up ready and within the rules, unless a person is needed" (
  shipment: Shipment,
) {
  (wanted, found) = (shipment.orders(), shipment.records())
  with_shipment(shipment, () => {
    result = run()
    if model.is_blocked(wanted, found) {
      expect result.exit_code == 1 and Peers.shown == found
      return
    }

    shown = copy Peers.shown
    model.expect_good_plan(wanted, found, shown.booking)
    model.expect_later_deliveries(wanted, shown.booking, result.stdout)
    model.expect_cancellations(wanted, found, shown.booking, result.stdout)
    model.expect_each_set_once(wanted, result.stdout)
    model.expect_warnings(wanted, shown, result.stdout)

    is_aboard = shown.booking.containers.any(container => not container.cartons.is_empty())
    expect model.is_ready(wanted, shown) == is_aboard
    expect result.stdout.contains("\nREADY") == is_aboard
    expect result.exit_code == if is_aboard { 0 } else { 1 }
  })
}

test "a dry run of a drawn shipment warns of each sealed set that isn't as the file has it" (
  shipment: Shipment,
) {
  (wanted, found) = (shipment.orders(), shipment.records())
  with_shipment(shipment, () => {
    result = run_command("--dry-run shipment.json")
    if not model.is_blocked(wanted, found) { model.expect_warnings(wanted, found, result.stdout) }
  })
}

test "a dry run of a drawn shipment prints the sets and the cancellations that a real one does" (
  shipment: Shipment,
) {
  with_shipment(shipment, () => {
    planned = run_command("--dry-run shipment.json").stdout.cut_text("This is only a plan.").0
    expect planned == run().stdout.cut_text("Carton counts").0
  })
}

// ## Runs that stop before they amend anything

test "a file that's missing or wrong is reported" {
  with_servers(() => {
    expect run_command("other.json")
      == CommandResult { exit_code: 2, stderr: "amend: \"other.json\": no such file or folder\n" }

    write_file("shipment.json", shipment_file("a a"))
    expect run()
      == CommandResult { exit_code: 2, stderr: "amend: shipment.json: set a is listed twice\n" }
  })
}

test "a misspelled name, an impossible date, a weight of 0 or a blank booking is reported" {
  with_demo(() => {
    (from, to, mistake) = each(
      (`"ready"`, `"raedy"`, "raedy"),
      ("2027-04-05", "2027-02-29", "sets[3].due"),
      (`"kg": 21`, `"kg": 0`, "must be more than 0 and at most 1000000"),
      (`"SGN1"`, `" "`, "can't be blank"),
    )
    write_file("shipment.json", edited(demo.file(), from, to))
    result = run_command(each("shipment.json", "--dry-run shipment.json"))
    expect result.exit_code == 2 and result.stdout == "" and result.stderr.contains(mistake)
  })
}

test "a missing setting is named" {
  scenarios.run(main, autostart: false, files: [("shipment.json", shipment_file())], () => {
    result = run()
    expect result.exit_code == 2 and result.stderr.contains("CARRIER_URL")
  })
}

test "nothing is amended unless both records can be read" {
  with_servers(() => {
    party = each("carrier", "broker")
    twice = `{"number": "X", "sealed": false, "max_kg": 1, "max_m3": 1, "cartons": []}`
    set_peer_behavior(
      party,
      each(
        Behavior { response: :down },
        Behavior { response: :stall },
        Behavior { response: :status(404) },
        Behavior { body: "<html>" },
        Behavior {
          body: "\{\"version\": 1, \"cutoff\": \"2027-03-01\", \"containers\": [{twice}, {twice}]\}",
        },
      ),
    )

    since = checkpoint()
    result = run()
    expect result.exit_code == 3 and result.stderr.contains("can't read the {party}'s record")
    expect result.stdout == "" and since.outgoing_calls("POST").is_empty()
  })
}

test "nothing is amended if the servers differ about a sealed container" {
  with_servers(() => {
    Peers.shown.list.containers[0].cartons = []
    since = checkpoint()
    expect run() == CommandResult {
      exit_code: 1,
      stdout: """
        NOT READY: nothing was amended, since a person has to settle this first.
          - S has 2 cartons at the carrier, and 0 at the broker

        """,
    }

    expect since.outgoing_calls("POST").is_empty()
  })
}
