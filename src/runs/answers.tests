// Which of a server's answers count as a yes, which as a refusal, and which as neither.
import tasks
import server/scenarios { Behavior, Peers, set_peer, set_peer_behavior, write_file }
import ../fake_servers { Mood, keeps_erring, shipment_file }
import ../main { with_servers }
import ./helpers {
  demo_as_at_first, demo_as_planned, expect_ready, run, with_an_empty_container, with_demo,
  with_ports,
}

with scenarios, Peers = fake_servers.after_a_drop()

// ## The carrier

test "if the carrier refuses, the broker isn't asked" {
  with_servers(() => {
    Peers.carrier_script = [:refuses]
    result = run()
    expect result.exit_code == 1 and Peers.made.is_empty()
    expect result.stdout.contains(
      "NOT READY: the carrier refused (status 422, it's closed), so nothing was amended.\n"
    )
  })
}

test "if the carrier never confirms, the broker isn't asked" {
  with_servers(() => {
    Peers.carrier_script = keeps_erring()
    result = run()
    expect result.exit_code == 4 and Peers.made.is_empty()
    expect result.stdout.contains("NOT READY: the carrier didn't confirm its amendment")
  })
}

test "a carrier that says yes, and doesn't turn an empty container, hasn't confirmed" {
  with_an_empty_container(() => {
    expect run().exit_code == 0

    Peers.meet(:turned(:carrier, "E", "Brest"))
    Peers.carrier_script = [:ignores]
    expect run().exit_code == 4
  })
}

test "if the carrier's booking changes while the broker is amended, the shipment isn't ready" {
  with_servers(() => {
    Peers.broker_script = [:accepts_then(:emptied("Y"))]
    result = run()
    expect result.exit_code == 4
    expect result.stdout.contains("NOT READY: the carrier doesn't show the plan")
  })
}

// ## Either server

test "an amendment whose reply is lost, or that meets an error, is made just once" {
  with_servers(() => {
    Peers.carrier_script = [each(Mood.accepts_without_reply, Mood.errs)]
    Peers.broker_script = [each(Mood.accepts_without_reply, Mood.errs)]
    expect run().exit_code == 0 and Peers.made == ["carrier", "broker"]
  })
}

test "a server that says yes and does nothing leaves the shipment not ready" {
  with_servers(() => {
    Peers.broker_script = [:ignores]
    result = run()
    expect result.exit_code == 4 and not result.stdout.contains("\nREADY")
    expect result.stdout.contains("the broker didn't confirm its amendment (it said yes, but")
    expect result.stdout.contains("X has 0 cartons at the carrier, and 4 at the broker")

    write_file("shipment.json", shipment_file("c a b e f"))
    Peers.carrier_script = [:ignores]
    expect run().exit_code == 4 and Peers.made == ["carrier"]
  })
}

// ## A broker that has refused

test "a broker that answers 403 has refused" {
  with_demo(() => {
    path = "/packing-lists/SGN1/amendments"
    set_peer_behavior("broker", Behavior { path, response: :status(403) })
    result = run()
    expect result.exit_code == 1 and result.stdout.contains("the carrier's amendment was reversed")
    expect Peers.made == ["carrier", "carrier"] and Peers.booked() == demo_as_at_first
  })
}

test "a broker that keeps answering 429 has refused" {
  with_servers(() => {
    set_peer_behavior("broker", Behavior {
      path: "/packing-lists/SGN1/amendments",
      response: :status(429),
    })

    expect run().exit_code == 1 and Peers.made == ["carrier", "carrier"]
    expect Peers.booked() == "S: f, Y: b e"
  })
}

test "a broker that stops taking connections before its amendment has refused" {
  with_servers(() => {
    set_peer_behavior("carrier", Behavior {
      path: "/bookings/SGN1/amendments",
      response: :slow(5s),
    })

    (result, _) = tasks.all(run, () => {
      _ = tasks.sleep(2s)
      set_peer("broker", :down)
    })

    expect result.exit_code == 1 and result.stdout.contains("the carrier's amendment was reversed")
    expect Peers.made == ["carrier", "carrier"] and Peers.booked() == "S: f, Y: b e"
  })
}

// ## A broker that hasn't confirmed

test "a broker that keeps answering 408 hasn't refused, and the next run finishes" {
  with_demo(() => {
    path = "/packing-lists/SGN1/amendments"
    set_peer_behavior("broker", Behavior { path, response: :status(408) })
    result = run()
    expect result.exit_code == 4 and result.stdout.contains("the broker didn't confirm")
    expect Peers.made == ["carrier"] and Peers.booked() == demo_as_planned

    set_peer_behavior("broker", Behavior { path })
    expect_ready(run(), 16, "H-3 T-1 T-2")
  })
}

test "a broker that keeps answering 503, or another 5xx, hasn't refused, so nothing is reversed" {
  with_servers(() => {
    path = "/packing-lists/SGN1/amendments"
    set_peer_behavior("broker", Behavior { path, response: :status(each(503, 500, 502, 504)) })

    result = run()
    expect result.exit_code == 4 and Peers.made == ["carrier"] and Peers.booked() == "S: f, Y: a b"
    expect result.stdout.contains("NOT READY: the broker didn't confirm its amendment")

    set_peer_behavior("broker", Behavior { path })
    expect run().exit_code == 0 and Peers.listed() == "S: f, Y: a b"
  })
}

test "a 5xx isn't a refusal, even if it asks for a longer wait than a run allows" {
  with_servers(() => {
    Peers.broker_script = [:asks_for_an_hour(each(503, 507, 500))]
    expect run().exit_code == 4 and Peers.made == ["carrier"]
  })
}

test "a refusal that follows an error may be of the second attempt alone, so nothing is reversed" {
  with_servers(() => {
    Peers.broker_script = [:errs, :refuses, :refuses]
    expect run().exit_code == 4 and Peers.made == ["carrier"]
    expect run().exit_code == 1 and Peers.booked() == "S: f, Y: b e"
  })
}

test "a broker that says yes, and keeps its wrong port, hasn't confirmed" {
  with_ports(() => {
    expect run().exit_code == 0

    Peers.shown.list.containers[1].port = none
    Peers.broker_script = [:ignores]
    result = run()
    expect result.exit_code == 4
      and result.stdout.ends_with(
        "  - SGNU2000022 goes to Hamburg at the carrier, and to no port at the broker\n"
      )
  })
}
