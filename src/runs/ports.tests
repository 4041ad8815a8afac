// Runs with ports and reroutes.
import server/scenarios { CommandResult, Peers, checkpoint, run_command, write_file }
import ../demo { edited, with_parts }
import ../drawn { Shipment }
import ../fake_servers { shipment_file }
import ../main { with_servers }
import ../records { Party }
import ../samples
import ./helpers {
  demo_is_ready, expect_a_stop, expect_ready, other_buyer, rerouted, run, with_an_empty_container,
  with_demo, with_ports, with_reroute, with_shipment,
}

with scenarios, Peers = fake_servers.after_a_drop()

test "a container gets only the sets for its port" {
  with_ports(() => {
    result = run()
    expect_ready(result, 14, "H-3 H-4", port: "Hamburg")
    expect result.stdout.contains(
      "\nSGNU2000022 to Hamburg: 6 cartons, 203.5 of 500 kg, 3.5 of 6 m3\n"
    )
    expect result.stdout.contains("""
      Tuinhuis Visser will receive 4 sets later
        Set  Product        Due         Cartons  Reason
        T-1  Hội An dining  2027-03-01        4  no container for Rotterdam
        T-2  Đà Lạt bistro  2027-03-01        2  no container for Rotterdam
        T-3  Đà Lạt bistro  2027-03-01        2  not made until 2027-01-25
        T-4  Hội An dining  2027-03-22        4  no container for Rotterdam
      """)
  })
}

test "if every buyer is at one port, the loads are as they are without ports" {
  with_ports(() => {
    write_file("shipment.json", demo.file_and(demo.ports(visser: "Hamburg")))
    expect_ready(run(), 16, "H-3 T-1 T-2", port: "Hamburg")
  })
}

test "the broker's wrong or missing port for an open container is put right" {
  with_ports(() => {
    expect run().exit_code == 0

    (port, was) = each<(Text?, Str)>((none, ""), ("", ""), ("Bremerhaven", " (was Bremerhaven)"))
    Peers.shown.list.containers[1].port = port
    since = checkpoint()
    result = run()
    expect result.exit_code == 0 and since.outgoing_calls("POST /bookings").is_empty()
    expect result.stdout.contains("\nSGNU2000022 to Hamburg{was}: 6 cartons")
    expect Peers.listed() == Peers.booked() and Peers.listed().contains("SGNU2000022 to Hamburg")
  })
}

test "with no ports in the file or at the carrier, the broker's ports make no difference" (
  shipment: Shipment,
  refuses: Bool,
) {
  plain = Shipment { ..shipment, routes: none }
  with_shipment(plain, () => {
    var outcomes = List<(CommandResult, List<Text>)>()
    for port in [none, some("Brest")] {
      Peers.shown = plain.records()
      for edit listed in Peers.shown.list.containers { listed.port = port }
      Peers.broker_script = if refuses { [:refuses] } else { [] }
      since = checkpoint()
      result = run_command("XDG_STATE_HOME=state{outcomes.size} shipment.json")
      outcomes.push((result, since.outgoing_calls("POST").map(call => call.body)))
    }

    expect outcomes[0] == outcomes[1] and not outcomes[1].1.any(body => body.contains("port"))
  })
}

// ## What stops a run

test "a mistake in the ports or the reroutes is refused" {
  with_demo(() => {
    (parts, arguments, mistake) = each(
      (demo.ports().replace("Visser", "visser"), "shipment.json", "Tuinhuis Visser has no port"),
      (
        "{demo.ports()}, {demo.reroute("SGNU2000022", "Roterdam")}",
        "shipment.json",
        "SGNU2000022 is rerouted to Roterdam, which is no buyer's port",
      ),
      (
        demo.reroute("SGNU2000022", "Rotterdam"),
        "--dry-run shipment.json",
        "SGNU2000022 is rerouted to Rotterdam, which is no buyer's port",
      ),
      (demo.reroute("SGNU2000022", "Le Havre"), "shipment.json", "rerouted to Le Havre, which"),
      (demo.ports(visser: ""), "shipment.json", "blank"),
    )
    write_file("shipment.json", demo.file_and(parts))
    result = run_command(arguments)
    expect result.exit_code == 2 and result.stdout == "" and result.stderr.contains(mistake)
  })
}

test "a reroute of a container that's sealed, at either server, stops a run" {
  with_ports(() => {
    (at_carrier, at_broker) = each((true, true), (true, false), (false, true))
    Peers.shown.booking.containers[0].sealed = at_carrier
    Peers.shown.list.containers[0].sealed = at_broker
    write_file("shipment.json", rerouted("SGNU1000011", "Rotterdam"))
    expect_a_stop(["SGNU1000011 is rerouted to Rotterdam, but is sealed, and goes to Hamburg"])
  })
}

test "a reroute of a container that isn't booked stops a run" {
  with_ports(() => {
    write_file("shipment.json", rerouted("SGNU3000033", "Hamburg"))
    expect_a_stop(["SGNU3000033 is rerouted to Hamburg, but isn't booked"])
  })
}

test "a container with no port at the carrier stops a run, even if it's rerouted" {
  with_ports(() => {
    if each(true, false) { write_file("shipment.json", rerouted()) }
    Peers.shown.booking.containers[1].port = each<Text?>(none, "")
    expect_a_stop(["SGNU2000022 has no port at the carrier, but the shipment file has ports"])
  })
}

test "a port at the carrier stops a run if the file has none" {
  with_ports(() => {
    write_file("shipment.json", demo.file())
    expect_a_stop([
      "SGNU1000011 goes to Hamburg at the carrier, but the shipment file has no ports",
      "SGNU2000022 goes to Hamburg at the carrier, but the shipment file has no ports",
    ])
  })
}

test "a sealed container that has another port, or none, at one server stops a run" {
  with_ports(() => {
    Peers.shown.list.containers[0].port = "Bremerhaven"
    if each(true, false) {
      expect_a_stop([
        "SGNU1000011 goes to Hamburg at the carrier, and to Bremerhaven at the broker",
      ])
    } else {
      Peers.shown.booking.containers[0].port = none
      expect_a_stop([
        "SGNU1000011 goes to no port at the carrier, and to Bremerhaven at the broker",
        "SGNU1000011 has no port at the carrier, but the shipment file has ports",
      ])
    }
  })
}

// ## Spellings of a port

test "two ports in the file that differ only in letter case or outer spaces are refused" {
  with_demo(() => {
    (hagen, visser, nowak, named) = each(
      ("Hamburg", "HAMBURG", "Brest", `"Hamburg" and "HAMBURG"`),
      ("Rotterdam ", "Rotterdam", "Brest", `"Rotterdam " and "Rotterdam"`),
      ("Gdańsk", "Rotterdam", "GDAŃSK", `"Gdańsk" and "GDAŃSK"`),
    )
    ports = demo.ports_of([
      ("Hagen Gartenmöbel", hagen),
      ("Tuinhuis Visser", visser),
      ("Ogrody Nowak", nowak),
    ])
    write_file("shipment.json", demo.file_and(ports))
    expect run_command(each("shipment.json", "--dry-run shipment.json")) == CommandResult {
      exit_code: 2,
      stderr: "amend: shipment.json: {named} look like the same port\n",
    }
  })
}

test "a reroute to another spelling of a buyer's port is refused" {
  with_ports(() => {
    write_file("shipment.json", rerouted(port: "ROTTERDAM"))
    result = run()
    expect result.exit_code == 2
      and result.stderr.contains("SGNU2000022 is rerouted to ROTTERDAM, which is no buyer's port")
  })
}

fn with_one_port(story: fn()) {
  with_ports(() => {
    write_file("shipment.json", demo.file_and(demo.ports(visser: "Hamburg")))
    Peers.meet(:turned(:broker, "SGNU3000033", "Hamburg"))
    story()
  })
}

test "an open container that goes to another spelling of one of the file's ports stops a run" {
  with_one_port(() => {
    spelling = each("HAMBURG", " Hamburg", "hamburg ")
    Peers.meet(:turned(:carrier, "SGNU2000022", spelling))
    expect_a_stop(["SGNU2000022 goes to \"{spelling}\", but the file has \"Hamburg\""])
  })
}

test "a port whose accent is encoded in another way is another spelling" {
  with_one_port(() => {
    (composed, decomposed) = ("Malm\u{f6}", "Malmo\u{308}")
    write_file("shipment.json", demo.file_and(demo.ports(visser: composed)))
    Peers.meet(:turned(:carrier, "SGNU2000022", decomposed))
    expect_a_stop(["SGNU2000022 goes to \"{decomposed}\", but the file has \"{composed}\""])
  })
}

test "a reroute puts the carrier's spelling of a port right" {
  with_one_port(() => {
    Peers.meet(:turned(:carrier, "SGNU2000022", "HAMBURG"))
    write_file("shipment.json", rerouted().replace("Rotterdam", "Hamburg"))
    expect_ready(run(), 16, "H-3 T-1 T-2", port: "Hamburg")
  })
}

test "a sealed container's spelling only gets the warning of another port" {
  with_one_port(() => {
    for party in Party.all { Peers.meet(:turned(party, "SGNU1000011", "HAMBURG")) }
    result = run()
    expect result.exit_code == 0 and result.stdout.ends_with(demo_is_ready)
    expect result.stdout.contains(
      "Warning: SGNU1000011 is sealed, and the file gives another port for H-1, H-2.\n"
    )
  })
}

table Place    | usual: Str    | upper: Str     | lower: Str {
  malmo        | "Malmo"       | "MALMO"        | "malmo"
  malmoe       | "Malmö"       | "MALMÖ"        | "malmö"
  hai_phong    | "Hải Phòng"   | "HẢI PHÒNG"    | "hải phòng"
  grossenbrode | "Großenbrode" | "GROSSENBRODE" | "großenbrode"
  volos        | "Βόλος"       | "ΒΌΛΟΣ"        | "βόλος"
  odesa        | "Одеса"       | "ОДЕСА"        | "одеса"
  izmir        | "İzmir"       | "İZMİR"        | "izmir"
  bandirma     | "Bandırma"    | "BANDIRMA"     | "bandırma"
}

type Style = usual | upper | lower | spaced | spaced_otherwise

fn Place.spelled(self, style: Style) -> Text {
  match style {
    :usual => @usual
    :upper => @upper
    :lower => @lower
    :spaced => " {@usual}  "
    :spaced_otherwise => "\u{a0}{@upper}\t"
  }
}

// The container goes to the port of a buyer who has no set, or else to Hagen's.
test "however a port is spelled, sets only come off a container that goes somewhere else" (
  place: Place,
  other: Place,
  styles: [Style; 3],
  goes_to_hagens: Bool,
) {
  (hagens, nowaks) = (place.spelled(styles[0]), other.spelled(styles[1]))
  goes_to = if goes_to_hagens { place } else { other }
  port = goes_to.spelled(styles[2])
  with_servers(() => {
    ports = demo.ports_of([("Hagen", hagens), ("Nowak", nowaks)])
    write_file("shipment.json", with_parts(shipment_file(), ports))
    Peers.shown = samples.agreed([samples.container("Y", "a b", port: port)])

    result = run()
    if place == other and hagens != nowaks {
      expect result.exit_code == 2 and result.stderr.contains("look like the same port")
    } else if port != hagens and port != nowaks {
      expect result.exit_code == 1 and result.stdout.contains("but the file has")
    } else {
      expect result.exit_code == if goes_to == place { 0 } else { 1 }
    }

    is_elsewhere = goes_to != place and port == nowaks
    expect Peers.shown.booking.containers[0].cartons.is_empty() == is_elsewhere
  })
}

// ## Reroutes

test "a reroute turns a container at both servers, and stays done if it's deleted or sealed" {
  with_reroute(() => {
    expect_ready(run(), 18, "T-1 T-2 T-4", port: "Rotterdam")

    match each("kept", "deleted", "sealed") {
      "deleted" => write_file("shipment.json", demo.file_and(demo.ports()))
      "sealed" => Peers.meet(:sealed("SGNU2000022"))
      else => {}
    }

    since = checkpoint()
    result = run()
    expect_ready(result, 18, "T-1 T-2 T-4", port: "Rotterdam")
    expect since.outgoing_calls("POST").is_empty() and not result.stdout.contains("(was")
  })
}

test "the report of a reroute has both ports, in a dry run too" {
  with_reroute(() => {
    result = run_command(each("shipment.json", "--dry-run shipment.json"))
    expect result.exit_code == 0
      and result.stdout.lines().filter(line => line.starts_with("SGNU")) == [
        "SGNU1000011 (sealed) to Hamburg: 8 cartons, 337 of 500 kg, 5 of 6 m3",
        "SGNU2000022 to Rotterdam (was Hamburg): 10 cartons, 372 of 500 kg, 6 of 6 m3",
      ]
    expect result.stdout.contains("""
      Hagen Gartenmöbel will receive 2 sets later
        Set  Product        Due         Cartons  Reason
        H-3  Đà Lạt bistro  2027-03-15        2  no room
        H-4  Hội An dining  2027-04-05        4  no room
      """)
  })
}

test "a sealed set whose new buyer has another port sails as it was sealed, with two warnings" {
  with_reroute(() => {
    write_file(
      "shipment.json",
      edited(
        rerouted(),
        `"H-2", "buyer": "Hagen Gartenmöbel"`,
        `"H-2", "buyer": "Tuinhuis Visser"`,
      ),
    )
    result = run()
    expect_ready(result, 18, "T-1 T-2 T-4", port: "Rotterdam")
    other_port = "Warning: SGNU1000011 is sealed, and the file gives another port for H-2.\n"
    expect result.stdout.contains("\n\n{other_buyer}{other_port}\nCarton counts\n")
  })
}

test "a container that stays empty is rerouted at the carrier alone, and just once" {
  with_an_empty_container(() => {
    expect run().exit_code == 0 and Peers.booked().starts_with("E to Hamburg: ,")
    expect not Peers.listed().contains("E to")
    expect run().exit_code == 0 and Peers.made == ["carrier", "broker"]
  })
}

test "an empty container that's dropped during a run only matters if it's rerouted" {
  with_an_empty_container(() => {
    is_rerouted = each(true, false)
    if not is_rerouted { write_file("shipment.json", demo.file_and(demo.ports())) }
    Peers.broker_script = [:accepts_then(:dropped("E"))]
    expect run().exit_code == if is_rerouted { 1 } else { 0 }
  })
}
