// Generated shipments for the tests: sets of different sizes, buyers and dates, in containers of
// different sizes, with or without ports, at servers that needn't agree.
import json
import ./cargo { Amount, Carton, Measure, Name }
import ./orders { FurnitureSet, Orders }
import ./records { Booked, Listed, Records }
import ./samples { march, records_of }

// The ranges are small, so that dates often tie and loads often just meet a limit.
type Small = Int where 1 <= it <= 4
type Room = Int where 4 <= it <= 16
type SetIndex = Int where 0 <= it < 7
type Place = Int where 0 <= it < 3

pub data Shipment {
  sets: [DrawnSet; 7],
  containers: [DrawnContainer; 3],
  slips: List<Slip> where it.size <= 3,
  revisions: List<Revision> where it.size <= 3,
  routes: Routes?,
  cancelled: List<SetIndex> where it.size <= 3,
}

// Each reroute is to some buyer's port. A slip gives a container another port or spelling, or none.
data Routes {
  buyers: [Harbor; 3],
  containers: [Harbor; 3],
  reroutes: List<(Place, Buyer)> where it.size <= 2,
  slips: List<(Side, Place, (Harbor, Spelling)?)> where it.size <= 2,
}

type Harbor = hamburg | brest
type Spelling = usual | capitals

// `cartons` has each one's weight and volume, and `place` is where both servers first had the set.
data DrawnSet {
  buyer: Buyer,
  day: Small,
  production: Production,
  cartons: List<(Small, Small)> where 1 <= it.size <= 3,
  place: Place?,
}

type Buyer = hagen | visser | moreau
type Production = made | early | on_the_cutoff | late

data DrawnContainer { kg: Room, m3: Room, status: Status }

table Status         | is_booked: Bool | carrier_seal: Bool | broker_seal: Bool {
  open               | true            | false              | false
  sealed             | true            | true               | true
  sealed_at_carrier  | true            | true               | false
  sealed_at_broker   | true            | false              | true
  dropped            | false           | false              | false
  sealed_and_dropped | false           | false              | true
}

// Something that has gone wrong in one server's record, or in both.
data Slip { side: Side, place: Place, set: SetIndex, kind: SlipKind }
type Side = carrier | broker | both
type SlipKind = moved | copied | lost_carton | repeated_carton | reweighed | stranger | reordered

// Something that the file says of a set, and that neither server has heard.
data Revision { set: SetIndex, kind: RevisionKind }
type RevisionKind = heavier(Small) | bulkier(Small) | lighter | renamed | resold

fn measure(number: Int) -> Measure { Amount.units(number * 1000) }

pub fn Shipment.orders(self) -> Orders {
  var wanted = @first_orders()
  for revision in @revisions {
    edit set = wanted.sets["s{revision.set}"]
    last = set.cartons.size - 1
    match revision.kind {
      :heavier(kg) => set.cartons[last].kg += measure(kg)
      :bulkier(m3) => set.cartons[last].m3 += measure(m3)
      :lighter => set.cartons[last].kg = 0.5
      :renamed => set.cartons[last].contents = "other parts"
      :resold => {
        set.buyer = "lindqvist"
        for edit carton in set.cartons { carton.buyer = "lindqvist" }
      }
    }
  }

  for at in @cancelled { wanted.sets["s{at}"].is_cancelled = true }

  routes = @routes else return wanted
  ports = routes.ports()
  wanted.has_ports = true
  for _, port in ports { wanted.spellings[port] = port }
  for _, edit set in wanted.sets { set.port = ports[set.buyer] }
  for (place, buyer) in routes.reroutes { wanted.reroutes["C{place}"] = ports[buyer.name] }
  wanted
}

fn Routes.ports(self) -> Map<Text, Name> {
  var ports = Map<Text, Name>()
  for buyer in Buyer.all { ports[buyer.name] = @buyers[Int(buyer)].name }
  ports["lindqvist"] = "gothenburg"
  ports
}

fn Shipment.port_at(self, side: Side, place: Int) -> Text? {
  routes = try @routes
  var port: (Harbor, Spelling)? = (routes.containers[place], :usual)
  for (slipped, at, other) in routes.slips {
    if at == place and (slipped == side or slipped is :both) { port = other }
  }

  (harbor, spelling) = try port
  if spelling is :capitals { harbor.name.upper_ascii() } else { harbor.name }
}

// The sets as they were when the servers got their cartons.
fn Shipment.first_orders(self) -> Orders {
  var sets = Map<Text, FurnitureSet>()
  for at, set in @sets {
    (id, buyer) = ("s{at}", "{set.buyer.name}")
    cartons = List.filled_by(set.cartons.size, index => {
      (kg, m3) = set.cartons[index]
      Carton {
        set: id,
        number: index + 1,
        buyer,
        contents: "parts",
        kg: measure(kg),
        m3: measure(m3),
      }
    })

    ready = match set.production {
      :made => none
      :early => some(march(1))
      :on_the_cutoff => some(march(2))
      :late => some(march(3))
    }

    sets[id] = FurnitureSet {
      id,
      buyer,
      product: "p{at}",
      due: march(10 + set.day),
      ready,
      cartons,
    }
  }

  Orders { booking: "SGN1", sets }
}

// The shipment file for `orders`.
pub fn Shipment.file(self) -> Text {
  var products = json.object(), lines = List<Text>()
  for _, set in @orders().sets {
    cartons = set.cartons.map(carton => {
      json.object()
        .put("contents", carton.contents)
        .put("kg", carton.kg)
        .put("m3", carton.m3)
        .finish()
    })

    products = products.raw_list(set.product, cartons)

    var line = json.object().put("id", set.id).put("buyer", set.buyer).put("product", set.product)
    if set.ready is some(ready) { line = line.put("ready", ready) }
    lines.push(line.put("due", set.due).finish())
  }

  var file =
    json.object().put("booking", "SGN1").raw("products", products.finish()).raw_list("sets", lines)
  if @routes is some(routes) {
    file = file.put("ports", routes.ports()).put("reroute", @orders().reroutes)
  }

  if not @cancelled.is_empty() {
    file = file.put("cancelled", Set.of(@cancelled).map(at => "s{at}"))
  }

  file.finish()
}

pub fn Shipment.records(self) -> Records {
  (booked, listed) = (@loads_at(:carrier), @loads_at(:broker))
  var shown = records_of([], [])
  shown.booking.cutoff = march(2)
  for at, container in @containers {
    if container.status.is_booked {
      shown.booking.containers.push(Booked {
        number: "C{at}",
        sealed: container.status.carrier_seal,
        max_kg: measure(container.kg),
        max_m3: measure(container.m3),
        cartons: booked[at],
        port: @port_at(:carrier, at),
      })
    }

    // The broker has its containers in the other order, and leaves out most that are empty.
    sealed = container.status.broker_seal
    if sealed or not listed[at].is_empty() {
      shown.list.containers.insert(0, Listed {
        number: "C{at}",
        sealed,
        cartons: listed[at],
        port: @port_at(:broker, at),
      })
    }
  }

  shown
}

// Returns the cartons that one server has in each container.
fn Shipment.loads_at(self, side: Side) -> List<List<Carton>> {
  sets = @first_orders().sets.values()
  var loads = List.filled(@containers.size, List<Carton>())
  for at, set in @sets {
    if set.place is some(place) { loads[place].extend(sets[at].cartons) }
  }

  for slip in @slips.filter(slip => slip.side == side or slip.side is :both) {
    set = sets[slip.set]
    if slip.kind is :moved {
      for edit load in loads { load.retain(carton => carton.set != set.id) }
    }

    edit load = loads[slip.place]
    match slip.kind {
      :moved | :copied => load.extend(set.cartons)
      :lost_carton => _ = load.pop()
      :repeated_carton => load.push(Carton { ..set.cartons[0], contents: "spares" })
      :reweighed => if not load.is_empty() { load[0].kg += 1 }
      :stranger => load.push(Carton { ..set.cartons[0], set: "stranger" })
      :reordered => load.reverse()
    }
  }

  loads
}
