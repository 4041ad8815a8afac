// Runs with cancelled sets.
import server/scenarios { CommandResult, Peers, checkpoint, run_command, write_file }
import ../demo { edited }
import ../fake_servers
import ./helpers { cancel, demo_without, expect_ready, other_cartons, run, with_demo, with_ports }

with scenarios, Peers = fake_servers.after_a_drop()

test "a mistake in the cancellations is refused" {
  with_demo(() => {
    hagen_only = demo.ports_of([("Hagen Gartenmöbel", "Hamburg")])
    (parts, mistake) = each(
      (demo.cancelled("H-4 H-9"), "H-9 is cancelled, but isn't among the sets"),
      (demo.cancelled("t-3"), "t-3 is cancelled, but isn't among the sets"),
      (demo.cancelled("H-4 T-3 H-4"), "H-4 is cancelled twice"),
      ("{hagen_only}, {demo.cancelled("T-1 T-2 T-3 T-4")}", "Tuinhuis Visser has no port"),
    )
    write_file("shipment.json", demo.file_and(parts))
    expect run_command(each("shipment.json", "--dry-run shipment.json"))
      == CommandResult { exit_code: 2, stderr: "amend: shipment.json: {mistake}\n" }
  })
}

test "an empty list of cancellations is the same as none" {
  with_demo(() => {
    without = run()
    Peers.shown = demo.shown()
    cancel("")
    expect run() == without
  })
}

test "the cancellations come between the later deliveries and the warnings, in a dry run too" {
  with_demo(() => {
    file = demo.file_and(demo.cancelled("T-3"))
    write_file("shipment.json", edited(file, "table legs", "table frame"))
    result = run_command(each("shipment.json", "--dry-run shipment.json"))
    cancelled = "Cancelled: T-3 for Tuinhuis Visser, taken off SGNU2000022.\n"
    expect result.exit_code == 0 and result.stdout.count("T-3") == 1
    expect result.stdout.contains("no room\n\n{cancelled}\n{other_cartons}\n")
  })
}

test "a cancelled set's room goes to another, and its line can then be deleted" {
  with_demo(() => {
    cancel("T-1")
    dry_run = run_command("--dry-run shipment.json")
    expect dry_run.exit_code == 0 and Peers.made.is_empty()

    first = run()
    expect_ready(first, 16, "H-3 T-2 T-4")
    for result in [dry_run, first] {
      expect result.stdout.contains("\nSGNU2000022: 8 cartons, 238.5 of 500 kg, 4.5 of 6 m3\n")
      expect result.stdout.contains("""
        Hagen Gartenmöbel will receive 1 set later
          Set  Product        Due         Cartons  Reason
          H-4  Hội An dining  2027-04-05        4  no room

        Tuinhuis Visser will receive 1 set later
          Set  Product        Due         Cartons  Reason
          T-3  Đà Lạt bistro  2027-03-01        2  not made until 2027-01-25

        Cancelled: T-1 for Tuinhuis Visser, taken off SGNU3000033.

        """)
    }

    since = checkpoint()
    expect run().stdout.contains("\n\nCancelled: T-1 for Tuinhuis Visser.\n\n")

    write_file("shipment.json", demo_without("T-1"))
    last = run()
    expect_ready(last, 16, "H-3 T-2 T-4")
    expect not last.stdout.contains("Cancelled") and since.outgoing_calls("POST").is_empty()
  })
}

test "a set that's no longer cancelled gets room like any other" {
  with_demo(() => {
    cancel("T-1")
    expect run().exit_code == 0

    cancel("")
    result = run()
    expect_ready(result, 16, "H-3 T-1 T-2")
    expect result.stdout.lines().any(line => line.starts_with("  T-1") and line.ends_with("added"))
    expect not result.stdout.contains("Cancelled")
  })
}

test "several cancellations are listed in the order of the sets" {
  with_demo(() => {
    cancel("T-3 H-4 H-3")
    result = run()
    expect_ready(result, 18, "T-1 T-2 T-4")
    expect result.stdout.contains("""
      No buyer has anything to receive later.

      Cancelled: H-3 for Hagen Gartenmöbel, taken off SGNU3000033.
      Cancelled: H-4 for Hagen Gartenmöbel, taken off SGNU2000022.
      Cancelled: T-3 for Tuinhuis Visser, taken off SGNU2000022.

      Carton counts
      """)
  })
}

test "a cancelled set's room doesn't go to another port's set" {
  with_ports(() => {
    write_file("shipment.json", demo.file_and("{demo.ports()}, {demo.cancelled("H-4 T-2")}"))
    result = run()
    expect_ready(result, 10, "H-3", port: "Hamburg")
    expect result.stdout.contains("""
      Tuinhuis Visser will receive 3 sets later
        Set  Product        Due         Cartons  Reason
        T-1  Hội An dining  2027-03-01        4  no container for Rotterdam
        T-3  Đà Lạt bistro  2027-03-01        2  not made until 2027-01-25
        T-4  Hội An dining  2027-03-22        4  no container for Rotterdam

      Cancelled: H-4 for Hagen Gartenmöbel, taken off SGNU2000022.
      Cancelled: T-2 for Tuinhuis Visser, taken off SGNU3000033.
      """)
  })
}

test "a cancelled set that's sealed in ships with a warning, and the others are still taken off" {
  with_demo(() => {
    (at_carrier, at_broker) = each((true, true), (true, false), (false, true))
    Peers.shown.booking.containers[0].sealed = at_carrier
    Peers.shown.list.containers[0].sealed = at_broker
    cancel("H-2 T-1")
    dry_run = run_command("--dry-run shipment.json")
    result = run()
    expect_ready(result, 16, "H-3 T-2 T-4")
    for stdout in [dry_run.stdout, result.stdout] {
      expect stdout.count("\n  H-2 ") == 1 and stdout.contains("""
        not made until 2027-01-25

        Cancelled: T-1 for Tuinhuis Visser, taken off SGNU3000033.

        Warning: SGNU1000011 is sealed, and the file cancels H-2, which will ship anyway.

        """)
    }
  })
}
