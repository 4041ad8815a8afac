// These tests run the real main against a fake carrier and a fake broker, on a simulated machine.
import server/scenarios {
  Behavior, CommandResult, Peers, checkpoint, run_command, set_peer, set_peer_behavior, write_file,
}
import ./fake_servers { environment, shipment_file }

with scenarios, Peers = fake_servers.after_a_drop()

fn with_servers(story: fn()) {
  variables = environment()
  scenarios.run(
    main,
    autostart: false,
    settings: variables.map(variable => variable[..]),
    files: [("shipment.json", shipment_file())],
    story,
  )
}

fn run() -> CommandResult { run_command("shipment.json") }

test "it prints the plan" {
  with_servers(() => {
    result = run()
    expect result.exit_code == 0
    expect result.stdout.contains("  a    Hagen  Bistro   2027-03-10        2  30   1  added\n")
    expect result.stdout.contains("Hagen will receive 2 sets later")
    expect result.stdout.ends_with("This is only a plan. Nothing was amended.\n")
  })
}

// ## Runs that stop before they amend anything

test "a file that's missing or wrong is reported" {
  with_servers(() => {
    expect run_command("other.json")
      == CommandResult { exit_code: 2, stderr: "amend: \"other.json\": no such file or folder\n" }

    write_file("shipment.json", shipment_file("a a"))
    expect run()
      == CommandResult { exit_code: 2, stderr: "amend: shipment.json: set a is listed twice\n" }
  })
}

test "a missing setting is named" {
  scenarios.run(main, autostart: false, files: [("shipment.json", shipment_file())], () => {
    result = run()
    expect result.exit_code == 2 and result.stderr.contains("CARRIER_URL")
  })
}

test "nothing is amended unless both records can be read" {
  with_servers(() => {
    party = each("carrier", "broker")
    twice = `{"number": "X", "sealed": false, "max_kg": 1, "max_m3": 1, "cartons": []}`
    set_peer_behavior(
      party,
      each(
        Behavior { response: :down },
        Behavior { response: :stall },
        Behavior { response: :status(404) },
        Behavior { body: "<html>" },
        Behavior {
          body: "\{\"version\": 1, \"cutoff\": \"2027-03-01\", \"containers\": [{twice}, {twice}]\}",
        },
      ),
    )

    since = checkpoint()
    result = run()
    expect result.exit_code == 3 and result.stderr.contains("can't read the {party}'s record")
    expect result.stdout == "" and since.outgoing_calls("POST").is_empty()
  })
}

test "nothing is amended if the servers differ about a sealed container" {
  with_servers(() => {
    Peers.shown.list.containers[0].cartons = []
    since = checkpoint()
    expect run() == CommandResult {
      exit_code: 1,
      stdout: """
        NOT READY: nothing was amended, since a person has to settle this first.
          - S has 2 cartons at the carrier, and 0 at the broker

        """,
    }

    expect since.outgoing_calls("POST").is_empty()
  })
}
