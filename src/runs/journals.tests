// Runs and the journal's file.
import json
import server/scenarios { Peers, read_file, run_command, write_file }
import ../demo { edited }
import ../fake_servers { shipment_file }
import ../main { with_servers }
import ../samples
import ./helpers {
  as_at_first_with_ports, demo_as_at_first, expect_ready, expect_the_plan_to_stand, journal_file,
  may_stand, refused_run, rerouted, run, run_with_503_from_the_broker, run_without_confirmation,
  sealed_for_hamburg, with_demo,
}

with scenarios, Peers = fake_servers.after_a_drop()

test "the journal keeps its saved form, after a refused run and after an unfinished one" {
  with_servers(() => {
    Peers.shown = samples.agreed([samples.container("Y", "")])
    write_file("shipment.json", shipment_file("a"))
    is_after_a_refusal = each(false, true)
    if is_after_a_refusal {
      expect refused_run().exit_code == 1
      expect read_file(journal_file)
        == `{"original":[],"sent":[],"stranded":[],"relisted":[],"routes":[]}`
    }

    _ = run_with_503_from_the_broker()
    empty = `[{"number":"Y","cartons":[]}]`
    expect read_file(journal_file)
      == json.object()
        .raw("original", empty)
        .raw("sent", `[[{"number":"Y","cartons":` + json.encode(samples.cartons_of("a")) + "}]]")
        .raw("stranded", "[]")
        .raw("relisted", `["Y"]`)
        .raw("listed", empty)
        .raw("routes", if is_after_a_refusal { `[{"number":"Y"}]` } else { "[]" })
        .finish()
  })
}

// ## A damaged or edited journal

test "nothing is amended if the journal is damaged" {
  with_servers(() => {
    write_file(journal_file, "\{")
    result = run()
    expect result.exit_code == 3 and result.stderr.contains("SGN1.json") and Peers.made.is_empty()
  })
}

test "a damaged journal only matters to a run that stops if the servers differ about a container" {
  with_servers(() => {
    write_file(journal_file, "\{")
    write_file("shipment.json", shipment_file("a b c f"))
    expect run().exit_code == 1

    Peers.shown.booking.containers[1].cartons = samples.cartons_of("a b")
    result = run()
    expect result.exit_code == 3 and result.stderr.contains("SGN1.json")
  })
}

test "if the journal's original has a container twice, a reversal goes back to the first copy" {
  with_servers(() => {
    is_made = each(true, false)
    if is_made { run_without_confirmation() } else { _ = run_with_503_from_the_broker() }

    saved = read_file(journal_file) else panic("the run is unfinished")
    second =
      json.object().put("number", "Y").put("cartons", samples.cartons_of(each("b e", "c", "")))
    write_file(journal_file, edited(saved, `],"sent":`, ",{second.finish()}],\"sent\":"))
    write_file("shipment.json", shipment_file(slipped: "b"))
    expect refused_run().exit_code == 1
    expect Peers.booked() == if is_made { "S: f, Y: a b" } else { "S: f, Y: b e" }
  })
}

// ## An older journal

test "with a journal that doesn't have the broker's list, a correction is still noticed" {
  with_demo(() => {
    is_corrected = each(true, false)
    if is_corrected { run_without_confirmation() } else { _ = run_with_503_from_the_broker() }
    saved = read_file(journal_file) else panic("the run is unfinished")
    expect saved.contains(`,"listed":`)
    write_file(journal_file, saved.cut_text(`,"listed":`).0 + "}")

    if is_corrected {
      Peers.meet(:corrected_at_broker("T-1"))
      for _ in 0..2 { expect_the_plan_to_stand(refused_run()) }
    } else {
      expect refused_run().exit_code == 1 and Peers.booked() == demo_as_at_first
    }
  })
}

// Leaves what the program did before it knew of ports, if the broker didn't confirm: the carrier
// has T-1, T-2 and H-3, and no container in the journal has a port.
fn with_an_old_journal(story: fn()) {
  with_demo(() => {
    _ = run_with_503_from_the_broker()
    expect read_file(journal_file) is some(saved) and not saved.contains("port")

    for edit booked in Peers.shown.booking.containers { booked.port = "Hamburg" }
    for edit listed in Peers.shown.list.containers { listed.port = "Hamburg" }
    write_file("shipment.json", rerouted())
    story()
  })
}

test "an old journal's run is finished, or is owned up to" {
  with_an_old_journal(() => {
    write_file("other.json", rerouted("SGNU3000033"))
    result = run_command("other.json")
    expect result.exit_code == 4 and result.stdout.ends_with(may_stand("SGNU2000022"))

    expect_ready(run(), 18, "T-1 T-2 T-4", port: "Rotterdam")
    expect read_file(journal_file) is none
  })
}

test "a refusal reverses an old journal's run, and any reroute since" {
  with_an_old_journal(() => {
    for _ in 0..each(0, 1, 2) { _ = run_with_503_from_the_broker() }
    expect refused_run().exit_code == 1 and Peers.booked() == as_at_first_with_ports
  })
}

test "with an old journal, a refusal doesn't undo a plan that the broker took late, or copy its port" {
  with_an_old_journal(() => {
    Peers.shown = samples.agreed(Peers.shown.booking.containers)
    Peers.shown.list.containers[1].port = each<Text?>("Hamburg", "Brest", none)
    for _ in 0..each(0, 1) { _ = run_with_503_from_the_broker() }
    _ = refused_run()
    expect Peers.booked() == "{sealed_for_hamburg}, SGNU2000022 to Hamburg: H-3 T-1 T-2"
  })
}

test "an old journal doesn't hide someone else's change of port" {
  with_an_old_journal(() => {
    write_file("shipment.json", rerouted().replace("Hamburg", "Rotterdam"))
    _ = run_with_503_from_the_broker()

    Peers.meet(:turned(:carrier, "SGNU2000022", "Brest"))
    expect refused_run().exit_code == 4 and Peers.booked().ends_with("to Brest: H-3 T-1 T-2")
  })
}
