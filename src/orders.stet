// The exporter's shipment file, which lists the sets that are meant for one booking.
import json { Json }
import time
import ./cargo { Carton, Measure, Name }

pub data FurnitureSet {
  id: Name,
  buyer: Text,
  product: Text,
  due: time.Date,
  ready: time.Date?,  // When production ends, or none if the set is already made.
  cartons: List<Carton>,
} where cartons.size > 0 and every carton in cartons { carton.set == id }

// `sets` is by id, in the file's order.
pub data Orders { booking: Name, sets: Map<Text, FurnitureSet> }
  where every id, set in sets { set.id == id }

pub fn FurnitureSet.is_made_by(self, cutoff: time.Date) -> Bool {
  claim result == not @misses(cutoff)

  if @ready is some(ready) { ready <= cutoff } else { true }
}

pub spec fn FurnitureSet.misses(self, cutoff: time.Date) -> Bool {
  @ready is some(ready) and ready > cutoff
}

// ## The file's format

data ShipmentFile is Json { booking: Name, products: Map<Text, Product>, sets: List<SetLine> }

type Product = List<CartonLine> where it.size > 0, "needs at least one carton"

data CartonLine { contents: Text, kg: Measure, m3: Measure }
data SetLine { id: Name, buyer: Name, product: Text, due: time.Date, ready: time.Date? }

pub type Mistake = repeated_set(id: Text) | unknown_product(id: Text, product: Text)

pub Mistake is Shown {
  fn text(self) -> LogLine {
    match self {
      :repeated_set(id) => "set {id} is listed twice"
      :unknown_product(id, product) => "set {id} is a {product}, which isn't among the products"
    }
  }
}

// Unknown names are refused, since a misspelled "ready" would ship a set that isn't made.
pub fn parse(source: [u8]) -> Orders {
  file = json.decode_strict<ShipmentFile>(source)
  var sets = Map<Text, FurnitureSet>()
  for line in file.sets {
    if sets.has(line.id) { fail Mistake.repeated_set(line.id) }
    product =
      file.products.get(line.product) else fail Mistake.unknown_product(line.id, line.product)
    sets[line.id] = line.as_set(product)
  }

  Orders { booking: file.booking, sets }
}

fn SetLine.as_set(self, product: [CartonLine]) -> FurnitureSet {
  var cartons = List<Carton>()
  for index, line in product {
    cartons.push(Carton {
      set: @id,
      number: index + 1,
      buyer: @buyer,
      contents: line.contents,
      kg: line.kg,
      m3: line.m3,
    })
  }

  FurnitureSet { id: @id, buyer: @buyer, product: @product, due: @due, ready: @ready, cartons }
}
