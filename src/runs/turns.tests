// Several runs at once.
import tasks
import server/scenarios {
  Behavior, CommandResult, Peers, checkpoint, run_command, wait, set_peer_behavior, write_file,
}
import ../demo { with_parts }
import ../fake_servers { shipment_file }
import ../main { with_servers }
import ../model
import ../orders
import ./helpers { SetId, cancel, demo_as_planned, expect_ready, run, with_demo }

with scenarios, Peers = fake_servers.after_a_drop()

test "two runs at once, with different files, leave the servers in agreement" {
  with_servers(() => {
    write_file("other.json", shipment_file(slipped: "b"))
    files = ["shipment.json", "other.json"]
    results = simulate(only: [], () => tasks.map_index(2, at => run_command(files[at])))
    expect results.all(result => result.exit_code == 0) and Peers.booked() == Peers.listed()
  })
}

test "if runs that don't share a journal race, two readies mean agreement, and another run settles it" {
  with_servers(() => {
    write_file("other.json", shipment_file(slipped: "b"))
    head_start = 1ms * each(0, 5, 10, 15, 20, 30, 1000)
    (here, there) = simulate(only: [], () => tasks.all(run, () => {
      _ = tasks.sleep(head_start)
      run_command("XDG_STATE_HOME=elsewhere other.json")
    }))

    expect [here, there].all(result => result.stderr == "")
    if here.exit_code == 0 and there.exit_code == 0 { expect Peers.booked() == Peers.listed() }

    expect run().exit_code == 0
    expect Peers.booked() == "S: f, Y: a b" and Peers.listed() == "S: f, Y: a b"
  })
}

// ## Runs that wait their turn

// The first run takes 3 seconds, and a second starts to wait for it. Returns the second's result.
fn while_a_run_waits(meanwhile: fn()) -> CommandResult {
  path = "/packing-lists/SGN1/amendments"
  set_peer_behavior("broker", Behavior { path, response: :slow(3s) })
  (first, second, _) = tasks.all(
    run,
    () => {
      _ = tasks.sleep(500ms)
      run()
    },
    () => {
      _ = tasks.sleep(1500ms)
      set_peer_behavior("broker", Behavior { path })
      meanwhile()
    },
  )

  expect first.exit_code == 0
  second
}

test "a run that has waited goes by the file as it is when its turn comes" {
  with_demo(() => {
    has_third = each(true, false)
    second = simulate(only: [], () => while_a_run_waits(() => {
      cancel("T-1")
      if has_third { expect run().exit_code == 0 }
    }))

    expect_ready(second, 16, "H-3 T-2 T-4")
  })
}

test "a run that has waited amends nothing if the file is then wrong, missing or for another booking" {
  with_demo(() => {
    (file, mistake) = each<(Text?, Str)>(
      (demo.file_and(demo.cancelled("T-9")), "T-9 is cancelled, but isn't among the sets"),
      (demo.file().first_bytes(100), "shipment.json"),
      (none, "no such file"),
      (demo.file_and(demo.cancelled("T-1")).replace("SGN1", "SGN2"), "is now for booking SGN2"),
    )

    since = checkpoint()
    second = while_a_run_waits(() => match file {
      some(text) => write_file("shipment.json", text)
      none => scenarios.remove_file("shipment.json")
    })

    expect second.exit_code == 2 and second.stdout == "" and second.stderr.contains(mistake)
    expect since.outgoing_calls("POST").size == 2 and Peers.booked() == demo_as_planned
  })
}

test "a run that has waited goes by whether the file has ports when its turn comes" {
  with_demo(() => {
    for edit listed in Peers.shown.list.containers { listed.port = "Hamburg" }
    second = while_a_run_waits(() => write_file("shipment.json", demo.file_and(demo.ports())))
    expect second.exit_code == 1
      and second.stdout.contains(
        "SGNU1000011 goes to no port at the carrier, and to Hamburg at the"
      )
  })
}

// What happens while one run is working: the file is edited, and another run may start.
data Edit { cancelled: SetId?, slipped: SetId?, starts_a_run: Bool }

fn Edit.file(self) -> Text {
  file = shipment_file("a b c d e f", @slipped?.name else "")
  with_parts(file, demo.cancelled(@cancelled?.name else ""))
}

test "whatever is edited while runs wait, each does what a run that began at its turn would" (
  edits: [Edit; 3],
) {
  with_servers(() => {
    last = edits[edits.size - 1]
    wanted = orders.parse(last.file())
    path = "/packing-lists/SGN1/amendments"
    set_peer_behavior("broker", Behavior { path, response: :slow(3s) })

    var runs: List<scenarios.HostProcess> = [scenarios.start_command("shipment.json")]
    for change in edits {
      wait(500ms)
      write_file("shipment.json", change.file())
      if change.starts_a_run { runs.push(scenarios.start_command("shipment.json")) }
    }

    for started in runs { expect started.wait_for_exit(1m) == 0 }
    for waited in runs[1..] {
      model.expect_good_plan(wanted, fake_servers.after_a_drop().shown, Peers.shown.booking)
      model.expect_later_deliveries(wanted, Peers.shown.booking, waited.stdout())
    }
  })
}
