// Cartons, and their weights and volumes.
import json { Json }

// Kilograms or cubic meters. Decimals are exact, so a load that just meets a limit fits.
pub type Amount = Decimal(3)

// An amount that comes from a file or a server. The upper bound is far above any container's, and
// keeps totals from overflowing.
pub type Measure = Amount where 0 < it <= 1_000_000

pub type Name = Text where not it.is_blank(), "can't be blank"

// One line of a booking or a packing list. A set's cartons are numbered from 1.
pub data Carton { set: Name, number: Int, buyer: Text, contents: Text, kg: Measure, m3: Measure }
pub Carton is Json

// Returns each set's id once, in the order of the cartons.
pub fn set_ids(cartons: [Carton]) -> List<Text> {
  claim every id: Text {
    result.has(id) == any carton in cartons { carton.set == id }
  }

  claim result.all_distinct(id => id)

  Set.of(cartons.map(carton => carton.set)).keys()
}

// What some cartons come to.
pub data Load { kg: Amount = 0, m3: Amount = 0 }

// The most that a container takes.
pub data Limit { kg: Measure, m3: Measure }

pub fn Load.of(cartons: [Carton]) -> Load {
  Load { kg: cartons.sum(carton => carton.kg), m3: cartons.sum(carton => carton.m3) }
}

pub fn Load.plus(self, other: Load) -> Load { Load { kg: @kg + other.kg, m3: @m3 + other.m3 } }

pub fn Load.minus(self, other: Load) -> Load { Load { kg: @kg - other.kg, m3: @m3 - other.m3 } }

pub fn Load.is_within(self, limit: Limit) -> Bool { @kg <= limit.kg and @m3 <= limit.m3 }

pub fn Load.text(self) -> Text { "{amount_text(@kg)} kg and {amount_text(@m3)} m3" }

pub fn Limit.text(self) -> Text { Load { kg: @kg, m3: @m3 }.text() }

pub fn amount_text(amount: Amount) -> Text { amount.text().without_trailing_zeros().with_commas() }
