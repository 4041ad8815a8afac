// What the carrier and the broker each hold about a booking.
import json { Json }
import time
import ./cargo { Carton, Limit, Measure, Name }

pub type Party = carrier | broker

// The carrier's record. A container that the carrier has dropped is no longer in it.
pub data Booking { version: Int, cutoff: time.Date, containers: List<Booked> }
  where every i in 0..containers.size {
    every j in 0..i { containers[j].number != containers[i].number }
  }, "a container is listed twice"

pub data Booked {
  number: Name,
  sealed: Bool,
  max_kg: Measure,
  max_m3: Measure,
  cartons: List<Carton>,
}

pub Booking is Json

// The broker's record.
pub data PackingList { version: Int, containers: List<Listed> }
  where every i in 0..containers.size {
    every j in 0..i { containers[j].number != containers[i].number }
  }, "a container is listed twice"

pub data Listed { number: Name, sealed: Bool, cartons: List<Carton> }
pub PackingList is Json

pub data Records { booking: Booking, list: PackingList }

// What one container holds, or should hold. In a list of these, a container that's left out is the
// same as an empty one.
pub data Contents { number: Name, cartons: List<Carton> }
pub Contents is Json

pub fn Booked.limit(self) -> Limit { Limit { kg: @max_kg, m3: @max_m3 } }

pub fn Booking.contents(self) -> List<Contents> {
  @containers.map(container => Contents { number: container.number, cartons: container.cartons })
}

// Returns what `contents` has for each container that's still on this booking.
pub fn Booking.filled_from(self, contents: [Contents]) -> List<Contents> {
  @containers.map(each => Contents {
    number: each.number,
    cartons: cartons_in(contents, each.number),
  })
}

// Whether this booking has these contents, apart from containers that it has since lost.
pub fn Booking.holds(self, contents: [Contents]) -> Bool {
  differences(@contents(), @filled_from(contents)).is_empty()
}

pub fn PackingList.contents(self) -> List<Contents> {
  @containers.map(container => Contents { number: container.number, cartons: container.cartons })
}

pub fn Records.contents_at(self, party: Party) -> List<Contents> {
  match party {
    :carrier => @booking.contents()
    :broker => @list.contents()
  }
}

// Either server's word is enough, since one may hear of a seal before the other.
pub fn Records.is_sealed(self, number: Str) -> Bool {
  @booking.containers.any(container => container.number == number and container.sealed)
    or @list.containers.any(container => container.number == number and container.sealed)
}

// Returns the containers that a server has to change for its record to show `target`, or none if
// one of them is sealed.
pub fn Records.changes_for(self, party: Party, target: [Contents]) -> List<Contents>? {
  claim if result is some(changes) { @spares_seals(changes) }

  numbers = differences(@contents_at(party), target)
  if numbers.any(number => @is_sealed(number)) { return none }
  numbers.map(number => Contents { number, cartons: cartons_in(target, number) })
}

pub spec fn Records.spares_seals(self, changes: [Contents]) -> Bool {
  every change in changes {
    (every booked in @booking.containers { not (booked.sealed and booked.number == change.number) })
      and (every listed in @list.containers {
        not (listed.sealed and listed.number == change.number)
      })
  }
}

pub fn cartons_in(containers: [Contents], number: Str) -> List<Carton> {
  at = containers.find_where(container => container.number == number) else return []
  containers[at].cartons
}

// Maps each set to the number of its container.
pub fn places(containers: [Contents]) -> Map<Text, Text> {
  var by_set = Map<Text, Text>()
  for container in containers {
    for carton in container.cartons { by_set[carton.set] = container.number }
  }

  by_set
}

// A server may list a container's cartons in any order.
pub fn are_same_cartons(these: [Carton], those: [Carton]) -> Bool {
  these.size == those.size and in_order(these) == in_order(those)
}

fn in_order(cartons: [Carton]) -> List<Carton> {
  cartons.sorted_by(carton => (carton.set[..], carton.number))
}

// Returns the numbers of the containers whose cartons aren't the same in both lists.
pub fn differences(these: [Contents], those: [Contents]) -> List<Text> {
  claim if result.is_empty() { has_counts_of(these, those) and has_counts_of(those, these) }

  var numbers = unmatched(these, those)
  for number in unmatched(those, these) { numbers.push_unique(number) }
  numbers
}

spec fn has_counts_of(these: [Contents], those: [Contents]) -> Bool {
  every this in these {
    this.cartons.size == 0 or any that in those {
      that.number == this.number and that.cartons.size == this.cartons.size
    }
  }
}

fn unmatched(these: [Contents], those: [Contents]) -> List<Text> {
  claim if result.is_empty() { has_counts_of(these, those) }

  var numbers = List<Text>()
  for this in these {
    if not are_same_cartons(this.cartons, cartons_in(those, this.number)) {
      numbers.push(this.number)
    }
  }

  numbers
}
