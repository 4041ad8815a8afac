// The carrier's and the broker's HTTP APIs, which README.md describes.
import json { Json }
import tasks
import web
import ./records { Booking, PackingList, Party, Records }

pub type Servers { carrier: web.Client, broker: web.Client, reference: Text }

// Each token goes only to its own server. `reference` is the booking's.
pub fn connect(reference: Str) -> Servers {
  Servers {
    carrier: with_retries(web.from_env(url: "CARRIER_URL", bearer: "CARRIER_TOKEN")),
    broker: with_retries(web.from_env(url: "BROKER_URL", bearer: "BROKER_TOKEN")),
    reference,
  }
}

fn with_retries(api: web.Client) -> web.Client {
  retry = web.Retry { statuses: [429, 500, 502, 503, 504], time_limit: 2m }
  web.Client { ..api, timeout: 20s, retry }
}

pub data Unreadable { party: Party, reason: Text }

pub fn Unreadable.message(self) -> Text { "can't read the {@party.name}'s record: {@reason}" }

pub fn Servers.read(self) -> Records {
  (booking, list) = tasks.all(() => @fetch<Booking>(:carrier), () => @fetch<PackingList>(:broker))
  Records { booking, list }
}

fn Servers.fetch<T: Json + Owned>(self, party: Party) -> T {
  // The client's usual limit on a reply would be a limit on the size of a shipment.
  call = web.Request { max_body: 1 << 30 }
  {
    response = match party {
      :carrier => @carrier.request("/bookings/{@reference}", call)
      :broker => @broker.request("/packing-lists/{@reference}", call)
    }

    response.parse_json<T>()
  } catch e {
    fail Unreadable { party, reason: e.operator_message() }
  }
}
