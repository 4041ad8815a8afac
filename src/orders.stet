// The exporter's shipment file, which lists the sets that are meant for one booking.
import json { Json }
import system { unquoted_line }
import time
import unicode
import ./cargo { Carton, Measure, Name }

pub data FurnitureSet {
  id: Name,
  buyer: Text,
  product: Text,
  due: time.Date,
  ready: time.Date?,  // When production ends, or none if the set is already made.
  cartons: List<Carton>,
  port: Name? = none,  // The buyer's, or none if the file has no ports.
  is_cancelled: Bool = false,
} where cartons.size > 0 and every carton in cartons { carton.set == id }

// `sets` is by id, in the file's order. `reroutes` maps a container's number to its new port.
// `spellings` has each of the file's ports, by its `port_key`.
pub data Orders {
  booking: Name,
  sets: Map<Text, FurnitureSet>,
  has_ports: Bool = false,
  reroutes: Map<Text, Name> = Map(),
  spellings: Map<Text, Name> = Map(),
} where every id, set in sets { set.id == id }

// This is the same for ports that differ only in letter case, or in spaces at either end. Turkish
// pairs İ with i and I with ı, which `name_key` doesn't, so all four count as one letter.
pub fn port_key(port: Str) -> Text {
  unicode.name_key(port).replace("ı", "i").replace("i\u{307}", "i")
}

pub fn FurnitureSet.is_made_by(self, cutoff: time.Date) -> Bool {
  claim result == not @misses(cutoff)

  if @ready is some(ready) { ready <= cutoff } else { true }
}

pub spec fn FurnitureSet.misses(self, cutoff: time.Date) -> Bool {
  @ready is some(ready) and ready > cutoff
}

// ## The file's format

data ShipmentFile is Json {
  booking: Name,
  products: Map<Text, Product>,
  sets: List<SetLine>,
  ports: Map<Text, Name>?,
  reroute: Map<Text, Name> = Map(),
  cancelled: List<Text> = [],
}

type Product = List<CartonLine> where it.size > 0, "needs at least one carton"

data CartonLine { contents: Text, kg: Measure, m3: Measure }
data SetLine { id: Name, buyer: Name, product: Text, due: time.Date, ready: time.Date? }

pub type Mistake =
  | repeated_set(id: Text)
  | unknown_product(id: Text, product: Text)
  | no_port(buyer: Text)
  | similar_ports(first: Text, second: Text)
  | unknown_port(container: Text, port: Text)
  | unknown_cancellation(id: Text)
  | repeated_cancellation(id: Text)
  | other_booking(now: Text, was: Text)

pub Mistake is Shown {
  fn text(self) -> LogLine {
    match self {
      :repeated_set(id) => "set {id} is listed twice"
      :unknown_product(id, product) => "set {id} is a {product}, which isn't among the products"
      :no_port(buyer) => "{unquoted_line(buyer)} has no port"
      :similar_ports(first, second) =>
        "\"{unquoted_line(first)}\" and \"{unquoted_line(second)}\" look like the same port"
      :unknown_port(container, port) =>
        "{unquoted_line(container)} is rerouted to {unquoted_line(port)}, which is no buyer's port"
      :unknown_cancellation(id) => "{unquoted_line(id)} is cancelled, but isn't among the sets"
      :repeated_cancellation(id) => "{unquoted_line(id)} is cancelled twice"
      :other_booking(now, was) =>
        "the file is now for booking {unquoted_line(now)}, but this run is for {unquoted_line(was)}"
    }
  }
}

// Unknown names are refused, since a misspelled "ready" would ship a set that isn't made.
pub fn parse(source: [u8]) -> Orders { orders_in(json.decode_strict<ShipmentFile>(source)) }

fn orders_in(file: ShipmentFile) -> Orders {
  // Each line of the file becomes one set, with its own buyer and dates, its product's cartons and
  // its buyer's port. It's cancelled just if the file's list has its id.
  claim if succeeds {
    result.sets.size == file.sets.size
      and every line in file.sets { is_among(line, result.sets, file) }
  }

  claim if succeeds {
    result.has_ports == (file.ports is not none) and identical(result.reroutes, file.reroute)
  }

  // Each port has just one spelling, and that's kept, even if its buyer has no set.
  claim if succeeds and file.ports is some(ports) {
    every _, port in ports { result.spellings.get(port_key(port)) == port }
  }

  // No cancellation is passed over.
  claim if succeeds {
    every id in file.cancelled { result.sets.has(id) }
  }

  var cancelled = Set<Text>()
  for id in file.cancelled {
    if cancelled.has(id) { fail Mistake.repeated_cancellation(id) }
    cancelled.add(id)
  }

  prove every id: Text { cancelled.has(id) == file.cancelled.has(id) }

  var sets = Map<Text, FurnitureSet>()
  for at, line in file.sets {
    invariant sets.size == at and every done in file.sets[..at] { is_among(done, sets, file) }

    if sets.has(line.id) { fail Mistake.repeated_set(line.id) }
    product =
      file.products.get(line.product) else fail Mistake.unknown_product(line.id, line.product)
    port = file.ports?.get(line.buyer)
    if file.ports is not none and port is none { fail Mistake.no_port(line.buyer) }
    sets[line.id] = line.as_set(product, port, is_cancelled: cancelled.has(line.id))
  }

  for id in file.cancelled {
    if not sets.has(id) { fail Mistake.unknown_cancellation(id) }
  }

  ports = file.ports?.values() else []
  spellings = spellings_of(ports)
  served = Set.of(ports)
  for container, port in file.reroute {
    if not served.has(port) { fail Mistake.unknown_port(container, port) }
  }

  Orders {
    booking: file.booking,
    sets,
    has_ports: file.ports is not none,
    reroutes: file.reroute,
    spellings,
  }
}

fn spellings_of(ports: [Name]) -> Map<Text, Name> {
  claim if succeeds {
    every port in ports { result.get(port_key(port)) == port }
  }

  var spellings = Map<Text, Name>()
  for port in ports {
    first = spellings.get_or_insert(port_key(port), port)
    if first != port { fail Mistake.similar_ports(first, port) }
  }

  spellings
}

fn SetLine.as_set(self, product: [CartonLine], port: Name?, is_cancelled: Bool) -> FurnitureSet {
  claim @describes(result, product) and result.port == port and result.is_cancelled == is_cancelled

  var cartons = List<Carton>()
  for index, line in product {
    cartons.push(Carton {
      set: @id,
      number: index + 1,
      buyer: @buyer,
      contents: line.contents,
      kg: line.kg,
      m3: line.m3,
    })
  }

  FurnitureSet {
    id: @id,
    buyer: @buyer,
    product: @product,
    due: @due,
    ready: @ready,
    cartons,
    port,
    is_cancelled,
  }
}

// ## Terms for claims

pub spec fn file_cartons(wanted: Orders, id: Text) -> [Carton] {
  claim every carton in result { carton.set == id }

  if wanted.sets.get(id) is some(set) { set.cartons } else { [] }
}

spec fn is_among(line: SetLine, sets: Map<Text, FurnitureSet>, file: ShipmentFile) -> Bool {
  sets.get(line.id) is some(set)
    and file.products.get(line.product) is some(product)
    and line.describes(set, product)
    and set.is_cancelled == file.cancelled.has(line.id)
    and match file.ports {
      none => set.port is none
      some(ports) => ports.has(line.buyer) and set.port == ports.get(line.buyer)
    }
}

spec fn SetLine.describes(self, set: FurnitureSet, product: [CartonLine]) -> Bool {
  set.id == @id
    and set.buyer == @buyer
    and set.product == @product
    and set.due == @due
    and set.ready == @ready
    and set.cartons.size == product.size
    and every at, carton in set.cartons {
      carton.number == at + 1
        and carton.buyer == @buyer
        and carton.contents == product[at].contents
        and carton.kg == product[at].kg
        and carton.m3 == product[at].m3
    }
}
