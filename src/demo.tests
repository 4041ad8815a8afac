// The demo's shipment file and booking, under the reference that the fake servers know.
import json
import time
import ./orders
import ./records { Booked, Records }
import ./samples { records_of }

const source: Str = embed "../demo/shipment.json"

pub fn file() -> Text { source.replace("SGN270114", "SGN1") }

// The same, with more parts at its top level.
pub fn file_and(parts: Str) -> Text { with_parts(file(), parts) }

// Adds parts at the top level of any shipment file.
pub fn with_parts(text: Str, parts: Str) -> Text { edited(text, `"sets":`, "{parts}, \"sets\":") }

pub fn ports_of(buyers: [(Str, Str)]) -> Text {
  var object = json.object()
  for (buyer, port) in buyers { object = object.put(buyer, "{port}") }
  "\"ports\": {object.finish()}"
}

pub fn ports(visser: Str = "Rotterdam") -> Text {
  ports_of([("Hagen Gartenmöbel", "Hamburg"), ("Tuinhuis Visser", visser)])
}

// The containers are given as in "Y Z".
pub fn reroute(numbers: Str, port: Str) -> Text {
  var object = json.object()
  for number in numbers.words() { object = object.put(number, "{port}") }
  "\"reroute\": {object.finish()}"
}

// The ids are given as in "H-4 T-3".
pub fn cancelled(ids: Str) -> Text {
  "\"cancelled\": {json.encode(ids.words().map(id => "{id}"))}"
}

// Replaces some text that `text` has just once.
pub fn edited(text: Str, from: Str, to: Str) -> Text {
  expect text.count(from) == 1
  text.replace(from, to)
}

// SGNU1000011 is sealed, and the carrier has just dropped SGNU3000033.
pub fn shown() -> Records {
  kept = [
    container("SGNU1000011", "H-1 H-2", sealed: true),
    container("SGNU2000022", "T-3 T-4 H-4"),
  ]
  var found = records_of(kept, kept + [container("SGNU3000033", "T-1 T-2 H-3")])
  found.booking.cutoff = time.Date.of(2027, 1, 14) else panic("that's a date")
  found
}

// The same, with the two booked containers for Hamburg, and the dropped one for Rotterdam.
pub fn shown_with_ports() -> Records {
  var found = shown()
  for edit booked in found.booking.containers { booked.port = "Hamburg" }
  for edit listed in found.list.containers { listed.port = "Hamburg" }
  found.list.containers[2].port = "Rotterdam"
  found
}

fn container(number: Str, ids: Str, sealed: Bool = false) -> Booked {
  wanted = orders.parse(file()) catch e { panic("the demo's file is wrong: {e}") }
  cartons = ids.words().list().flat_map(id => wanted.sets[id].cartons)
  Booked { number, sealed, max_kg: 500, max_m3: 6, cartons }
}
