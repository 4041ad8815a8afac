// A carrier and a broker for the tests that run the real main, with the sets of samples.tests.
import json
import server/scenarios { FakeResponse, PeerRequest, Peers, peer_address }
import ./records { Records }
import ./samples { container, records_of }

pub shared type FakeServers { pub shown: Records }

// The carrier has dropped X, which the broker still lists, and S is sealed.
pub fn after_a_drop() -> FakeServers {
  kept = [container("S", "f", sealed: true), container("Y", "b e")]
  FakeServers { shown: records_of(kept, kept + [container("X", "a c")]) }
}

pub FakeServers is Peers {
  fn respond(edit self, request: PeerRequest) -> FakeResponse {
    expect request.header("authorization") == "Bearer {request.peer}-placeholder"

    match (request.peer[..], request.route) {
      ("carrier", ["GET", "bookings", "SGN1"]) => FakeResponse { body: json.encode(@shown.booking) }
      ("broker", ["GET", "packing-lists", "SGN1"]) => FakeResponse {
        body: json.encode(@shown.list),
      }
      else => FakeResponse { status: 404 }
    }
  }
}

pub fn environment() -> List<Text> {
  [
    "CARRIER_URL={peer_address("carrier")}",
    "CARRIER_TOKEN=carrier-placeholder",
    "BROKER_URL={peer_address("broker")}",
    "BROKER_TOKEN=broker-placeholder",
    "HOME=home",
  ]
}

// The file for `samples.orders_for(ids, slipped)`.
pub fn shipment_file(ids: Str = "a b c e f", slipped: Str = "") -> Text {
  var sets = List<Text>()
  for id in ids.words() {
    ready = if slipped.words().has(id) { `, "ready": "2027-03-02"` } else { "" }
    due = "2027-03-{10 + sets.size}"
    sets.push(
      "\{\"id\": \"{id}\", \"buyer\": \"Hagen\", \"product\": \"Bistro\", \"due\": \"{due}\"{ready}\}"
    )
  }

  table_carton = `{"contents": "table", "kg": 20, "m3": 0.4}`
  chair_carton = `{"contents": "chairs", "kg": 10, "m3": 0.6}`
  json.object()
    .put("booking", "SGN1")
    .raw("products", json.object().raw_list("Bistro", [table_carton, chair_carton]).finish())
    .raw_list("sets", sets)
    .finish()
}
