// Runs with a sealed container. reversals.tests has the seals that get in a reversal's way.
import server/scenarios { CommandResult, Peers, checkpoint, run_command, write_file }
import ../demo { edited }
import ../fake_servers
import ../main { with_servers }
import ../samples
import ./helpers {
  demo_is_ready, expect_ready, needs_a_person, other_buyer, other_cartons, run, with_demo,
}

with scenarios, Peers = fake_servers.after_a_drop()

test "nothing is amended if the servers differ about a sealed container" {
  with_servers(() => {
    Peers.shown.list.containers[0].cartons = []
    since = checkpoint()
    expect run() == CommandResult {
      exit_code: 1,
      stdout: """
        NOT READY: nothing was amended, since a person has to settle this first.
          - S has 2 cartons at the carrier, and 0 at the broker

        """,
    }

    expect since.outgoing_calls("POST").is_empty()
  })
}

test "if the carrier seals a container that it has changed, the broker still gets its amendment" {
  with_servers(() => {
    Peers.carrier_script = [:accepts_then(:sealed("Y"))]
    expect run().exit_code == 0
    expect Peers.booked() == "S: f, Y: a b" and Peers.listed() == "S: f, Y: a b"
  })
}

// ## A file that disagrees with what's sealed in

fn with_table_top(kg: Str, m3: Str = "0.55") -> Text {
  edited(demo.file(), `"kg": 62, "m3": 0.55`, "\"kg\": {kg}, \"m3\": {m3}")
}

test "a sealed container that's over a limit by the file stops a run, and a dry run" {
  with_demo(() => {
    (kg, m3, load) = each(
      ("162", "0.55", "537 kg and 5 m3"),
      ("143.501", "0.55", "500.002 kg and 5 m3"),
      ("62", "1.051", "337 kg and 6.002 m3"),
    )
    write_file("shipment.json", with_table_top(kg, m3))
    fault = "SGNU1000011 is sealed, and by the file holds {load}, but takes only 500 kg and 6 m3"

    since = checkpoint()
    expect run_command(each("shipment.json", "--dry-run shipment.json"))
      == CommandResult { exit_code: 1, stdout: "{needs_a_person}  - {fault}\n" }
    expect since.outgoing_calls("POST").is_empty()
  })
}

test "a sealed container that's exactly at a limit by the file is ready" {
  with_demo(() => {
    write_file("shipment.json", with_table_top("143.5"))
    result = run()
    expect result.exit_code == 0 and result.stdout.ends_with(demo_is_ready)
    expect result.stdout.contains("SGNU1000011 (sealed): 8 cartons, 337 of 500 kg, 5 of 6 m3\n")
    expect result.stdout.contains("no room\n\n{other_cartons}\nCarton counts\n")
  })
}

test "if a sealed container is over by the servers' figures too, only theirs are given" {
  with_demo(() => {
    write_file("shipment.json", with_table_top("162"))
    Peers.shown.booking.containers[0].max_m3 = 4
    expect run().stdout
      == "{needs_a_person}  - SGNU1000011 holds 337 kg and 5 m3, but takes only 500 kg and 4 m3\n"
  })
}

// Gives H-1 and H-2 a product of their own.
fn with_own_product(file: Str, cartons: Str) -> Text {
  edited(file, `"products": {`, `"products": {"Hội An dining 2026": [` + cartons + "],")
    .replace(`dining", "due": "2027-02-22"`, `dining 2026", "due": "2027-02-22"`)
}

test "sealed sets that were packed differently can be given a product of their own" {
  with_demo(() => {
    armchairs = `{"contents": "4 armchairs", "kg": 44, "m3": 0.9}`
    as_packed = [
      `{"contents": "table top", "kg": 62, "m3": 0.55}`,
      `{"contents": "table legs", "kg": 18.5, "m3": 0.15}`,
      armchairs,
      armchairs,
    ]
    write_file("shipment.json", with_own_product(with_table_top("162"), as_packed.join(", ")))
    result = run()
    expect result.exit_code == 0 and result.stdout.ends_with(demo_is_ready)
    expect not result.stdout.contains("Warning")
  })
}

test "an open container that's over a limit by the file isn't a fault of a refused run" {
  with_demo(() => {
    Peers.shown = samples.agreed([Peers.shown.booking.containers[1]])
    write_file("shipment.json", with_table_top("162"))
    Peers.carrier_script = [:refuses]
    expect run().stdout.ends_with("so nothing was amended.\n")
  })
}

test "another buyer or other cartons for a sealed set get a warning, and change nothing" {
  with_demo(() => {
    resold = edited(
      demo.file(),
      `"H-2", "buyer": "Hagen Gartenmöbel"`,
      `"H-2", "buyer": "Tuinhuis Visser"`,
    )
    write_file("shipment.json", edited(resold, "table legs", "table frame"))
    warnings = "no room\n\n{other_buyer}{other_cartons}\n"

    dry_run = run_command("--dry-run shipment.json")
    expect dry_run.exit_code == 0 and dry_run.stdout.contains(warnings + "This is only a plan.")

    result = run()
    expect result.exit_code == 0 and result.stdout.ends_with(demo_is_ready)
    expect result.stdout.contains(warnings + "Carton counts\n")
    expect Peers.shown.booking.containers[0] == demo.shown().booking.containers[0]
    expect Peers.shown.list.containers[0] == demo.shown().list.containers[0]
  })
}

test "another buyer for a set that isn't sealed in, or another due date, gets no warning" {
  with_demo(() => {
    h1 = `"H-1", "buyer": "Hagen Gartenmöbel", "product": "Hội An dining", "due": "2027-02-2`
    (from, to) = each(
      (`"T-4", "buyer": "Tuinhuis Visser"`, `"T-4", "buyer": "Hagen Gartenmöbel"`),
      (h1 + "2", h1 + "3"),
    )
    write_file("shipment.json", edited(demo.file(), from, to))
    result = run()
    expect result.exit_code == 0 and not result.stdout.contains("Warning")
  })
}

test "a sealed set that the file says isn't made ships with no warning" {
  with_demo(() => {
    write_file("shipment.json", edited(demo.file(), `"H-1",`, `"H-1", "ready": "2027-03-01",`))
    result = run()
    expect_ready(result, 16, "H-3 T-1 T-2")
    expect not result.stdout.contains("Warning")
  })
}

test "a mistake in editing a sealed set is refused" {
  with_demo(() => {
    h1 = `"H-1", "buyer": "Hagen Gartenmöbel", "product": "Hội An dining`
    h2 =
      `{"id": "H-2", "buyer": "Tuinhuis Visser", "product": "Hội An dining", "due": "2027-02-22"}`
    (file, arguments, mistake) = each(
      (with_table_top("143.5001"), "shipment.json", "at most 3 digits"),
      (
        edited(demo.file(), `03-22"}`, `03-22"}, ` + h2),
        "shipment.json",
        "set H-2 is listed twice",
      ),
      (
        edited(demo.file(), h1, h1 + " 2026"),
        "--dry-run shipment.json",
        "isn't among the products",
      ),
      (with_own_product(demo.file(), ""), "shipment.json", "needs at least one carton"),
    )
    write_file("shipment.json", file)
    result = run_command(arguments)
    expect result.exit_code == 2 and result.stdout == "" and result.stderr.contains(mistake)
  })
}
