// What the carrier and the broker each hold about a booking.
import json { Json, RawJson }
import time
import ./cargo { Carton, Limit, Measure, Name, set_ids }

pub type Party = carrier | broker

// The carrier's record. A container that the carrier has dropped is no longer in it.
pub data Booking { version: Int, cutoff: time.Date, containers: List<Booked> }
  where every i in 0..containers.size {
    every j in 0..i { containers[j].number != containers[i].number }
  }, "a container is listed twice"

pub data Booked {
  number: Name,
  sealed: Bool,
  max_kg: Measure,
  max_m3: Measure,
  cartons: List<Carton>,
  port: Text? = none,
}

pub Booking is Json

// The broker's record.
pub data PackingList { version: Int, containers: List<Listed> }
  where every i in 0..containers.size {
    every j in 0..i { containers[j].number != containers[i].number }
  }, "a container is listed twice"

pub data Listed { number: Name, sealed: Bool, cartons: List<Carton>, port: Text? = none }
pub PackingList is Json

// Whatever the broker gives as a port, its list can be read. A booking that has no ports ignores
// it, and in one that has them, it's put right.
pub data ListedLine is Json { number: Name, sealed: Bool, cartons: List<Carton>, port: RawJson? }

pub Listed is StandIn {
  As = ListedLine

  fn stand_in(self) -> ListedLine {
    port = @port.map(name => json.encode_raw(name))
    ListedLine { number: @number, sealed: @sealed, cartons: @cartons, port }
  }

  fn from_stand_in(take line: ListedLine) -> Listed? {
    ListedLine { number, sealed, cartons, port } = take line
    name = if port is some(raw) { json.try_decode<Name>(raw.text()) } else { none }
    Listed { number, sealed, cartons, port: name }
  }
}

pub data Records { booking: Booking, list: PackingList }

// What one container holds and where it goes, or what it should. In a list of these, a container
// that's left out is the same as an empty one. An amendment, or a plan, that gives a container no
// port leaves it with the one that it has.
pub data Contents { number: Name, cartons: List<Carton>, port: Text? = none }
pub Contents is Json

pub fn Booked.limit(self) -> Limit { Limit { kg: @max_kg, m3: @max_m3 } }

pub fn Booking.contents(self) -> List<Contents> {
  claim are_distinct(result)
  claim every number: Text { held_in(result, number) == @held(number) }
  claim every number: Text { port_given(result, number) == @port_of(number) }

  @containers.map(each => Contents { number: each.number, cartons: each.cartons, port: each.port })
}

// Returns what `contents` has for each container that's still on this booking.
pub fn Booking.filled_from(self, contents: [Contents]) -> List<Contents> {
  claim are_distinct(result)
  claim every number: Text {
    held_in(result, number) == if @has(number) { held_in(contents, number) } else { [] }
  }

  claim every number: Text {
    port_given(result, number) == if @has(number) { port_given(contents, number) } else { none }
  }

  @containers.map(each => Contents {
    number: each.number,
    cartons: cartons_in(contents, each.number),
    port: port_in(contents, each.number),
  })
}

// Whether this booking has these contents, apart from containers that it has since lost.
pub fn Booking.holds(self, contents: [Contents]) -> Bool {
  claim result == @matches(contents)

  fulfills(:carrier, @contents(), @filled_from(contents))
}

pub fn Booking.sets_aboard(self) -> Set<Text> {
  claim every id: Text { result.has(id) == @carries(id) }

  var ids = Set<Text>()
  for container in @containers {
    for carton in container.cartons { ids.add(carton.set) }
  }

  ids
}

pub fn PackingList.contents(self) -> List<Contents> {
  claim are_distinct(result)
  claim every number: Text { held_in(result, number) == @held(number) }
  claim every number: Text { port_given(result, number) == @port_of(number) }

  @containers.map(each => Contents { number: each.number, cartons: each.cartons, port: each.port })
}

// Maps each set to the numbers of its containers, in order. Only a faulty list has it in several.
pub fn PackingList.places(self) -> Map<Text, List<Text>> {
  var by_set = Map<Text, List<Text>>()
  for container in @containers {
    for id in set_ids(container.cartons) { by_set.get_or_insert(id, []).push(container.number) }
  }

  by_set
}

// Whether a change would give a container that's sealed here anything but what was sealed in.
pub fn PackingList.forbids(self, changes: [Contents]) -> Bool {
  claim result == not @has_sealed_in(changes)

  changes.any(change => @containers.any(listed => {
    listed.sealed
      and listed.number == change.number
      and (not are_same_cartons(listed.cartons, change.cartons)
        or needs_turning(:broker, listed.cartons, listed.port, to: change.port))
  }))
}

pub fn Records.contents_at(self, party: Party) -> List<Contents> {
  claim are_distinct(result)
  claim every number: Text { held_in(result, number) == @held(party, number) }
  claim every number: Text { port_given(result, number) == @port_of(party, number) }

  match party {
    :carrier => @booking.contents()
    :broker => @list.contents()
  }
}

// Either server's word is enough, since one may hear of a seal before the other.
pub fn Records.is_sealed(self, number: Str) -> Bool {
  claim result == @has_seal(number)

  @booking.containers.any(container => container.number == number and container.sealed)
    or @list.containers.any(container => container.number == number and container.sealed)
}

// Returns the containers that the servers differ about.
pub fn Records.differences(self) -> List<Text> {
  claim every number: Text { result.has(number) == not @agree_on(number) }

  listed = @list.contents()
  var numbers = carton_differences(@booking.contents(), listed)
  for booked in @booking.containers {
    if not booked.cartons.is_empty() and booked.port != port_in(listed, booked.number) {
      numbers.push_unique(booked.number)
    }
  }

  numbers
}

// Returns the booked containers that the servers differ about, in the booking's order.
pub fn Records.disputed(self) -> List<Text> {
  claim every number: Text {
    result.has(number) == (@booking.has(number) and not @agree_on(number))
  }

  differing = Set.of(@differences())
  @booking.containers.map(container => container.number).filter(number => differing.has(number))
}

// Returns the containers that a server has to change for its record to show `target`, or none if
// one of them is sealed.
pub fn Records.changes_for(self, party: Party, target: [Contents]) -> List<Contents>? {
  proved require are_distinct(target)

  claim (result is not none) == @seals_allow(party, target)
  claim if result is some(changes) { @spares_seals(changes) and @lead_to(party, changes, target) }

  numbers = to_change(party, @contents_at(party), target)
  if numbers.any(number => @is_sealed(number)) { return none }
  numbers.map(number => Contents {
    number,
    cartons: cartons_in(target, number),
    port: port_in(target, number),
  })
}

pub fn cartons_in(containers: [Contents], number: Str) -> List<Carton> {
  claim result == held_in(containers, number)

  at = containers.find_where(container => container.number == number) else return []
  containers[at].cartons
}

pub fn port_in(containers: [Contents], number: Str) -> Text? {
  claim result == port_given(containers, number)

  at = try containers.find_where(container => container.number == number)
  containers[at].port
}

// Returns `contents`, with the port that `others` has for each container that it gives none.
pub fn with_ports(contents: [Contents], others: [Contents]) -> List<Contents> {
  claim are_distinct(result)
  claim every number: Text { held_in(result, number) == held_in(contents, number) }
  claim every number: Text {
    port_given(result, number) == (port_given(contents, number) else port_given(others, number))
  }

  numbers = Set.of(contents.map(each => each.number) + others.map(each => each.number)).keys()
  numbers.map(number => Contents {
    number,
    cartons: cartons_in(contents, number),
    port: port_in(contents, number) else port_in(others, number),
  })
}

// A server may list a container's cartons in any order.
pub fn are_same_cartons(these: [Carton], those: [Carton]) -> Bool {
  claim result == is_permutation(these, those)

  these.size == those.size and in_order(these) == in_order(those)
}

// The key has every field, so that even two cartons with the same number have just one order.
fn in_order(cartons: [Carton]) -> List<Carton> {
  cartons.sorted_by(it => (it.set[..], it.number, it.buyer[..], it.contents[..], it.kg, it.m3))
}

// Whether a server whose record has `held` shows `target`.
pub fn fulfills(party: Party, held: [Contents], target: [Contents]) -> Bool {
  claim if result {
    every number: Text { meets(party, held, target, number) }
  }

  claim if are_distinct(held) and are_distinct(target) and not result {
    any number: Text { not meets(party, held, target, number) }
  }

  to_change(party, held, target).is_empty()
}

// Returns the containers that a server whose record has `held` has to change, to show `target`.
pub fn to_change(party: Party, held: [Contents], target: [Contents]) -> List<Text> {
  claim every number: Text { result.has(number) or meets(party, held, target, number) }
  claim if are_distinct(held) and are_distinct(target) {
    every number in result { not meets(party, held, target, number) }
  }

  // A container that's in either list twice has to change if any of its copies does.
  claim every number: Text {
    result.has(number)
      == not (each_copy_meets(party, held, target, number)
        and each_copy_holds(target, number, held_in(held, number)))
  }

  var numbers = carton_differences(held, target)
  for number in to_turn(party, held, target) { numbers.push_unique(number) }
  numbers
}

// Returns those that it has to give another port.
pub fn to_turn(party: Party, held: [Contents], target: [Contents]) -> List<Text> {
  claim every number: Text {
    result.has(number) == any each in held {
      each.number == number
        and not has_port(party, each.cartons, each.port, port_given(target, number))
    }
  }

  var numbers = List<Text>()
  for each in held {
    if needs_turning(party, each.cartons, each.port, to: port_in(target, each.number)) {
      numbers.push(each.number)
    }
  }

  numbers
}

// The port of an empty container only counts at the carrier, since the broker may delete one. Nor
// does it count once the carrier has dropped the container, which leaves it with no port.
fn needs_turning(party: Party, cartons: [Carton], port: Text?, to: Text?) -> Bool {
  claim result == not has_port(party, cartons, port, to)

  if to is none or port == to { return false }
  not cartons.is_empty() or (party is :carrier and port is not none)
}

// Returns the numbers of the containers whose cartons aren't the same in both lists.
fn carton_differences(these: [Contents], those: [Contents]) -> List<Text> {
  claim every number: Text { result.has(number) or agree_on_cartons(these, those, number) }
  claim if are_distinct(these) and are_distinct(those) {
    every number in result { not agree_on_cartons(these, those, number) }
  }

  claim every number: Text {
    result.has(number)
      == not (each_copy_holds(these, number, held_in(those, number))
        and each_copy_holds(those, number, held_in(these, number)))
  }

  var numbers = unmatched(these, those)
  for number in unmatched(those, these) { numbers.push_unique(number) }
  numbers
}

fn unmatched(these: [Contents], those: [Contents]) -> List<Text> {
  claim every this in these {
    result.has(this.number) or agree_on_cartons(these, those, this.number)
  }

  claim if are_distinct(these) {
    every number in result { not agree_on_cartons(these, those, number) }
  }

  claim every number: Text {
    result.has(number) == not each_copy_holds(these, number, held_in(those, number))
  }

  var numbers = List<Text>()
  for this in these {
    if not are_same_cartons(this.cartons, cartons_in(those, this.number)) {
      numbers.push(this.number)
    }
  }

  numbers
}

// ## Terms for claims

pub spec fn are_distinct(containers: [Contents]) -> Bool {
  containers.all_distinct(container => container.number)
}

// The cartons in the container that has this number. There are none if it isn't listed.
pub spec fn held_in(containers: [Contents], number: Text) -> [Carton] {
  at = containers.find_where(container => container.number == number) else return []
  containers[at].cartons
}

pub spec fn Booking.held(self, number: Text) -> [Carton] {
  at = @containers.find_where(container => container.number == number) else return []
  @containers[at].cartons
}

pub spec fn PackingList.held(self, number: Text) -> [Carton] {
  at = @containers.find_where(container => container.number == number) else return []
  @containers[at].cartons
}

pub spec fn Records.held(self, party: Party, number: Text) -> [Carton] {
  match party {
    :carrier => @booking.held(number)
    :broker => @list.held(number)
  }
}

pub spec fn port_given(containers: [Contents], number: Text) -> Text? {
  at = containers.find_where(container => container.number == number) else return none
  containers[at].port
}

pub spec fn Booking.port_of(self, number: Text) -> Text? {
  at = @containers.find_where(container => container.number == number) else return none
  @containers[at].port
}

pub spec fn PackingList.port_of(self, number: Text) -> Text? {
  at = @containers.find_where(container => container.number == number) else return none
  @containers[at].port
}

pub spec fn Records.port_of(self, party: Party, number: Text) -> Text? {
  match party {
    :carrier => @booking.port_of(number)
    :broker => @list.port_of(number)
  }
}

spec fn agree_on_cartons(these: [Contents], those: [Contents], number: Text) -> Bool {
  is_permutation(held_in(these, number), held_in(those, number))
}

// The container has the same cartons at both servers, and the same port unless it's empty.
pub spec fn Records.agree_on(self, number: Text) -> Bool {
  is_permutation(@booking.held(number), @list.held(number))
    and (@booking.held(number).size == 0 or @booking.port_of(number) == @list.port_of(number))
}

// A container that a server shows with these cartons and this port needn't be given `asked`.
pub spec fn has_port(party: Party, cartons: [Carton], port: Text?, asked: Text?) -> Bool {
  asked is none or port == asked or (cartons.size == 0 and (party is :broker or port is none))
}

// A container that a server shows with these cartons and this port is as `target` has it.
pub spec fn is_as_in(
  party: Party,
  cartons: [Carton],
  port: Text?,
  target: [Contents],
  number: Text,
) -> Bool {
  is_permutation(cartons, held_in(target, number))
    and has_port(party, cartons, port, port_given(target, number))
}

pub spec fn meets(party: Party, held: [Contents], target: [Contents], number: Text) -> Bool {
  is_as_in(party, held_in(held, number), port_given(held, number), target, number)
}

// These two are for a list that may have a container twice, as an edited journal's can.
pub spec fn each_copy_meets(
  party: Party,
  held: [Contents],
  target: [Contents],
  number: Text,
) -> Bool {
  every each in held {
    if each.number == number { is_as_in(party, each.cartons, each.port, target, number) }
  }
}

pub spec fn each_copy_holds(containers: [Contents], number: Text, cartons: [Carton]) -> Bool {
  every each in containers {
    if each.number == number { is_permutation(each.cartons, cartons) }
  }
}

pub spec fn Records.meets(self, party: Party, target: [Contents], number: Text) -> Bool {
  is_as_in(party, @held(party, number), @port_of(party, number), target, number)
}

pub spec fn Booking.meets(self, target: [Contents], number: Text) -> Bool {
  is_as_in(:carrier, @held(number), @port_of(number), target, number)
}

pub spec fn Booked.meets(self, target: [Contents]) -> Bool {
  is_as_in(:carrier, @cartons, @port, target, @number)
}

// The change gives its container the cartons and the port that `target` does.
pub spec fn Contents.is_from(self, target: [Contents]) -> Bool {
  @cartons == held_in(target, @number) and @port == port_given(target, @number)
}

pub spec fn Booked.carries(self, id: Text) -> Bool {
  any carton in @cartons { carton.set == id }
}

pub spec fn Booking.carries(self, id: Text) -> Bool {
  any container in @containers { container.carries(id) }
}

pub spec fn Booking.has(self, number: Text) -> Bool {
  any container in @containers { container.number == number }
}

// Each container on the booking is as `contents` has it.
pub spec fn Booking.matches(self, contents: [Contents]) -> Bool {
  every container in @containers { container.meets(contents) }
}

pub spec fn Records.has_seal(self, number: Text) -> Bool {
  (any booked in @booking.containers { booked.sealed and booked.number == number })
    or (any listed in @list.containers { listed.sealed and listed.number == number })
}

pub spec fn Records.spares_seals(self, changes: [Contents]) -> Bool {
  every change in changes { not @has_seal(change.number) }
}

pub spec fn PackingList.has_sealed_in(self, changes: [Contents]) -> Bool {
  every change in changes {
    every listed in @containers {
      if listed.sealed and listed.number == change.number {
        is_permutation(listed.cartons, change.cartons)
          and has_port(:broker, listed.cartons, listed.port, change.port)
      }
    }
  }
}

pub spec fn Records.shows(self, party: Party, contents: [Contents]) -> Bool {
  every number: Text { @meets(party, contents, number) }
}

// The server already has what `target` has, in each container that's sealed.
pub spec fn Records.seals_allow(self, party: Party, target: [Contents]) -> Bool {
  every number: Text {
    if @has_seal(number) { @meets(party, target, number) }
  }
}

// A server that made these changes would show `target`: each change is needed and has the target's
// cartons and port, and each container that's left alone has them already.
pub spec fn Records.lead_to(self, party: Party, changes: [Contents], target: [Contents]) -> Bool {
  (every change in changes {
    change.is_from(target) and not @meets(party, target, change.number)
  })
    and (every number: Text {
      (any change in changes { change.number == number }) or @meets(party, target, number)
    })
}
