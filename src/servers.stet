// The carrier's and the broker's HTTP APIs, which README.md describes.
import json { Json }
import tasks
import web
import ./orders { Orders }
import ./records { Booking, Contents, PackingList, Party, Records, fulfills }

pub type Servers { carrier: web.Client, broker: web.Client, reference: Text, file_has_ports: Bool }

// Each token goes only to its own server.
pub fn connect(wanted: Orders) -> Servers {
  Servers {
    carrier: with_retries(web.from_env(url: "CARRIER_URL", bearer: "CARRIER_TOKEN")),
    broker: with_retries(web.from_env(url: "BROKER_URL", bearer: "BROKER_TOKEN")),
    reference: wanted.booking,
    file_has_ports: wanted.has_ports,
  }
}

// An amendment is safe to send again, since it names the version that it amends.
fn with_retries(api: web.Client) -> web.Client {
  retry = web.Retry { statuses: [429, 500, 502, 503, 504], time_limit: 2m }
  web.Client { ..api, timeout: 20s, retry }
}

// ## Reading

pub data Unreadable { party: Party, reason: Text }

pub fn Unreadable.message(self) -> Text { "can't read the {@party.name}'s record: {@reason}" }

// The broker's ports are left out if neither the file nor the carrier has any.
pub fn Servers.read(self) -> Records {
  (booking, list) = tasks.all(() => @read_booking(), () => @read_list())
  var shown = Records { booking, list }
  if not @file_has_ports and shown.booking.containers.all(container => container.port is none) {
    for edit listed in shown.list.containers { listed.port = none }
  }

  shown
}

pub fn Servers.read_booking(self) -> Booking {
  var booking = @fetch<Booking>(:carrier)
  for edit container in booking.containers {
    if container.port is some(name) and name.is_blank() { container.port = none }
  }

  booking
}

pub fn Servers.read_list(self) -> PackingList { @fetch<PackingList>(:broker) }

fn Servers.fetch<T: Json + Owned>(self, party: Party) -> T {
  // The client's usual limit on a reply would be a limit on the size of a shipment.
  call = web.Request { max_body: 1 << 30 }
  {
    response = match party {
      :carrier => @carrier.request("/bookings/{@reference}", call)
      :broker => @broker.request("/packing-lists/{@reference}", call)
    }

    response.parse_json<T>()
  } catch e {
    fail Unreadable { party, reason: e.operator_message() }
  }
}

// ## Amending

// `refused` means that the amendment wasn't made and won't be. An `unconfirmed` one may have been
// made, or may still be on its way.
pub type Answer = accepted | refused(reason: Text) | unconfirmed(reason: Text)

data Amendment is Json { version: Int, containers: List<Contents> }

// Replaces the contents of some containers, unless the record has changed since it was `shown`.
pub fn Servers.amend(self, party: Party, shown: Records, changes: [Contents]) -> Answer {
  // A sealed container's contents are never amended.
  proved require shown.spares_seals(changes)

  // That server is sent just these changes, with the version that they were worked out from.
  claim Servers.post called
  claim before Servers.post(_, to, amendment) {
    to == party
      and amendment.containers == changes
      and amendment.version
        == if party is :carrier { shown.booking.version } else { shown.list.version }
  }

  // A change only counts as accepted if the server's record shows it, whatever it answered.
  claim if result is :accepted and changes.size > 0 {
    last Servers.shows(_, asked, earlier, amendment) returned true
      and asked == party
      and earlier == shown.contents_at(party)
      and amendment.containers == changes
  }

  // It only counts as refused if it certainly wasn't made.
  claim if result is :refused(_) { last Servers.post returned sent and sent.shows_not_done() }

  // That's never so after a 5xx, whatever else the answer says.
  claim if result is :refused(_) {
    last Servers.post returned sent and not (sent.status() is some(status) and status >= 500)
  }

  version = match party {
    :carrier => shown.booking.version
    :broker => shown.list.version
  }

  amendment = Amendment { version, containers: copy changes }
  sent = @post(party, amendment)
  said_yes = sent is :response(response) and response.ok()

  // An empty amendment is only sent to shut out an earlier one, and a closed record does that too.
  if changes.is_empty() and (said_yes or sent.status() == 422) { return :accepted }

  // Only the record settles it. A yes isn't evidence, and nor is a no: if a reply is lost, the next
  // attempt is refused because the first has moved the version on.
  if @shows(party, shown.contents_at(party), amendment) { return :accepted }
  if said_yes {
    return :unconfirmed("it said yes, but its record wasn't seen to change")
  }

  // The library supposes that nothing was done after a 503 or a 507 that says when to come back.
  has_erred = sent.status() is some(status) and status >= 500
  if sent.shows_not_done() and not has_erred {
    :refused(explain(sent))
  } else {
    :unconfirmed(explain(sent))
  }
}

fn Servers.post(self, party: Party, amendment: Amendment) -> web.SendResult {
  body = json.encode(amendment)
  call = web.Request { method: "POST", body: :json(body), effect: :repeatable }
  match party {
    :carrier => @carrier.send("/bookings/{@reference}/amendments", call)
    :broker => @broker.send("/packing-lists/{@reference}/amendments", call)
  }
}

// Whether the record can be seen to have become what the amendment makes of `earlier`.
fn Servers.shows(self, party: Party, earlier: [Contents], amendment: Amendment) -> Bool {
  claim if result {
    last Servers.fetch<PackingList>(_, asked) returned now
      and asked == party
      and every number: Text {
        is_named = any each in amendment.containers { each.number == number }
        target = if is_named { amendment.containers } else { earlier }
        records.is_as_in(party, now.held(number), now.port_of(number), target, number)
      }
  }

  // The carrier's record has all that a packing list has, so either can be read as one.
  now = @fetch<PackingList>(party) catch _ { return false }
  kept = earlier.filter(held => not amendment.containers.any(each => each.number == held.number))
  now.version != amendment.version and fulfills(party, now.contents(), kept + amendment.containers)
}

data Complaint is Json { error: Text }

fn explain(sent: web.SendResult) -> Text {
  :response(response) = sent else return sent.describe()
  complaint = json.decode<Complaint>(response.body) catch _ { return "status {response.status}" }
  "status {response.status}, {complaint.error}"
}
