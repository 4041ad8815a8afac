// The sections of the printed report that come before the verdict. Each ends with a blank line.
import printf
import unicode
import ./cargo { Carton, Load, amount_text }
import ./orders { FurnitureSet, Orders }
import ./readiness
import ./records { Booked, Booking, PackingList, Records, are_same_cartons, cartons_in, port_in }

// Says what becomes of each set, if the booking is as `shown` has it. `old_list` is the broker's
// list as the run found it, which still says where the sets of a dropped container were.
pub fn shipment(wanted: Orders, shown: Records, old_list: PackingList) -> Text {
  container_lists(wanted, shown, old_list)
    + later_deliveries(wanted, shown.booking)
    + cancellations(wanted, shown.booking, old_list)
    + sealed_warnings(wanted, shown)
}

// Lists the sets in each container, and marks what has moved or turned.
fn container_lists(wanted: Orders, shown: Records, old_list: PackingList) -> Text {
  listed = old_list.contents()
  old_places = old_list.places()
  var text = line("Booking {wanted.booking}, cutoff {shown.booking.cutoff}") + "\n"
  for container in shown.booking.containers {
    old_port = port_in(listed, container.number)
    text.add(container_heading(container, shown.is_sealed(container.number), old_port))

    var rows: List<List<Text>> = [["Set", "Buyer", "Product", "Due", "Cartons", "kg", "m3"]]
    for id, cartons in container.cartons.group_by(carton => carton.set) {
      change = match old_places.get(id)?.last() {
        none => "added"
        some(place) => if place == container.number { "" } else { "from {place}" }
      }

      rows.push(set_row(wanted.sets.get(id), cartons) + [change])
    }

    if rows.size > 1 {
      text.add(indented(rows, [:left, :left, :left, :left, :right, :right, :right]))
    }

    text.add("\n")
  }

  text
}

fn container_heading(container: Booked, is_sealed: Bool, old_port: Text?) -> Text {
  load = Load.of(container.cartons)
  var name: Text = if is_sealed { "{container.number} (sealed)" } else { container.number }
  if container.port is some(port) {
    name.add(" to {port}")
    if old_port is some(was) and was != port { name.add(" (was {was})") }
  }

  cartons = container.cartons.size.with_noun("carton", "cartons")
  kg = "{amount_text(load.kg)} of {amount_text(container.max_kg)} kg"
  m3 = "{amount_text(load.m3)} of {amount_text(container.max_m3)} m3"
  line("{name}: {cartons}, {kg}, {m3}")
}

// `set` is none if a server shows a set that the file doesn't have.
fn set_row(set: FurnitureSet?, cartons: [Carton]) -> List<Text> {
  (product, due) = if set is some(known) { (known.product, "{known.due}") } else { ("?", "?") }
  load = Load.of(cartons)
  [
    cartons[0].set,
    cartons[0].buyer,
    product,
    due,
    "{cartons.size}",
    amount_text(load.kg),
    amount_text(load.m3),
  ]
}

// Lists each buyer's sets that aren't aboard or cancelled, in order of due date.
pub fn later_deliveries(wanted: Orders, booking: Booking) -> Text {
  later = later_by_buyer(wanted, booking)
  if later.is_empty() { return "No buyer has anything to receive later.\n\n" }

  var text = ""
  for buyer, sets in later {
    text.add(line("{buyer} will receive {sets.size.with_noun("set", "sets")} later"))

    var rows: List<List<Text>> = [["Set", "Product", "Due", "Cartons", "Reason"]]
    for set in sets {
      rows.push([set.id, set.product, "{set.due}", "{set.cartons.size}", reason_left(set, booking)])
    }

    text.add(indented(rows, [:left, :left, :left, :right]) + "\n")
  }

  text
}

fn later_by_buyer(wanted: Orders, booking: Booking) -> Map<Text, List<FurnitureSet>> {
  // A set that isn't aboard is listed once, under its own buyer. One that's aboard or cancelled
  // isn't listed.
  claim every id, set in wanted.sets {
    every buyer: Text {
      (result.get(buyer) else []).count(each => each.id == id)
        == if buyer == set.buyer and not booking.carries(id) and not set.is_cancelled {
          1
        } else {
          0
        }
    }
  }

  // Nothing else is listed.
  claim every _, sets in result {
    sets.size > 0 and every set in sets { wanted.sets.get(set.id) == set }
  }

  later =
    sets_not_aboard(wanted, booking, is_cancelled: false).sorted_by(set => (set.buyer[..], set.due))
  by_buyer = later.group_by(set => set.buyer)
  prove every set in later { wanted.sets.get(set.id) == set }
  prove every buyer: Text {
    (by_buyer.get(buyer) else []) == later.filter(set => set.buyer == buyer)
  }

  prove every id, set in wanted.sets {
    every buyer: Text {
      later.filter(each => each.buyer == buyer).count(each => each.id == id)
        == if buyer == set.buyer { later.count(each => each.id == id) } else { 0 }
    }
  } by {
    only_its_buyer_gets(later, set, buyer)
  }

  by_buyer
}

proof fn only_its_buyer_gets(sets: [FurnitureSet], set: FurnitureSet, buyer: Text) {
  require every each in sets {
    if each.id == set.id { each.buyer == set.buyer }
  }

  claim sets.filter(each => each.buyer == buyer).count(each => each.id == set.id)
    == if buyer == set.buyer { sets.count(each => each.id == set.id) } else { 0 }
}

// Returns those that are cancelled, or else those that aren't, in the file's order.
fn sets_not_aboard(wanted: Orders, booking: Booking, is_cancelled: Bool) -> List<FurnitureSet> {
  claim every id: Text {
    result.count(each => each.id == id)
      == if wanted.sets.get(id) is some(set)
          and set.is_cancelled == is_cancelled
          and not booking.carries(id) {
            1
          } else {
            0
          }
  }

  claim every set in result { wanted.sets.get(set.id) == set }

  aboard = booking.sets_aboard()
  wanted.sets.values().filter(set => set.is_cancelled == is_cancelled and not aboard.has(set.id))
}

fn reason_left(set: FurnitureSet, booking: Booking) -> Text {
  if set.ready is some(ready) and not set.is_made_by(booking.cutoff) {
    return "not made until {ready}"
  }

  if not booking.containers.any(container => container.port == set.port) {
    return if set.port is some(port) { "no container for {port}" } else { "no room" }
  }

  load = Load.of(set.cartons)
  could_fit = booking.containers.any(container => {
    container.port == set.port and load.is_within(container.limit())
  })

  if could_fit { "no room" } else { "too large for any container" }
}

// Lists the cancelled sets that aren't aboard, and where the broker had them.
pub fn cancellations(wanted: Orders, booking: Booking, old_list: PackingList) -> Text {
  sets = sets_not_aboard(wanted, booking, is_cancelled: true)
  if sets.is_empty() { return "" }

  // A faulty list may have a set in several containers, and the warehouse has to look in each.
  old_places = old_list.places()
  var text = ""
  for set in sets {
    taken_off = old_places.get(set.id).map(numbers => ", taken off {numbers.join(", ")}") else ""
    text.add(line("Cancelled: {set.id} for {set.buyer}{taken_off}."))
  }

  text + "\n"
}

// Each set of a ready shipment is in just one of a container, the later deliveries and the
// cancellations.
pub proof fn each_set_has_one_place(wanted: Orders, shown: Records, set: FurnitureSet) {
  require readiness.is_ready(wanted, shown) and wanted.sets.get(set.id) == set

  claim shown.booking.containers.count(container => container.carries(set.id))
      + (later_by_buyer(wanted, shown.booking).get(set.buyer) else []).count(
        each => each.id == set.id
      )
      + sets_not_aboard(wanted, shown.booking, is_cancelled: true).count(each => each.id == set.id)
    == 1

  readiness.a_set_is_aboard_once(shown.booking, set.id)
}

// What the file can say of a sealed set that comes too late, in the order of the warnings.
type LateChange = buyer | cartons | cancellation | port

// `sealed_in` has the set's cartons in `container`.
fn LateChange.applies(self, set: FurnitureSet, sealed_in: [Carton], container: Booked) -> Bool {
  match self {
    :buyer => sealed_in.any(carton => carton.buyer != set.buyer)
    :cartons => {
      relabeled = sealed_in.map(carton => Carton { ..carton, buyer: set.buyer })
      not are_same_cartons(relabeled, set.cartons)
    }
    :cancellation => set.is_cancelled
    :port => set.port is not none and set.port != container.port
  }
}

fn LateChange.wording(self, ids: Str) -> Text {
  match self {
    :buyer => "gives another buyer for {ids}"
    :cartons => "gives other cartons for {ids}"
    :cancellation => "cancels {ids}, which will ship anyway"
    :port => "gives another port for {ids}"
  }
}

fn sealed_warnings(wanted: Orders, shown: Records) -> Text {
  var text = ""
  for container in shown.booking.containers {
    if shown.is_sealed(container.number) { text.add(warnings_for(container, wanted)) }
  }

  if text.is_empty() { text } else { text + "\n" }
}

// Each warning has its sets in the file's order.
fn warnings_for(container: Booked, wanted: Orders) -> Text {
  by_set = container.cartons.group_by(carton => carton.set)
  positions = by_set.keys().filter_map(id => wanted.sets.position(id)).sorted()
  ids = positions.map(at => wanted.sets.value_at(at).id)

  var text = ""
  for change in LateChange.all {
    changed = ids.filter(id => change.applies(wanted.sets[id], by_set[id], container))
    if changed.is_empty() { continue }
    wording = change.wording(changed.join(", "))
    text.add(line("Warning: {container.number} is sealed, and the file {wording}."))
  }

  text
}

// Sets each container's count at the carrier beside its count at the broker.
pub fn carton_counts(shown: Records) -> Text {
  booked = shown.booking.contents()
  listed = shown.list.contents()

  var rows: List<List<Text>> = [["Container", "Carrier", "Broker"]]
  for number in Set.of((booked + listed).map(container => container.number)) {
    rows.push([number, "{cartons_in(booked, number).size}", "{cartons_in(listed, number).size}"])
  }

  rows.push([
    "Total",
    "{booked.sum(each => each.cartons.size)}",
    "{listed.sum(each => each.cartons.size)}",
  ])
  "Carton counts\n{indented(rows, [:left, :right, :right])}\n"
}

pub fn no_counts(reason: Str) -> Text { line("No carton counts: {reason}.") + "\n" }

// Names come from servers, so they mustn't be able to add a line or steer the terminal.
pub fn line(text: Str) -> Text { printf.replace_control_chars(text) + "\n" }

fn indented(rows: [List<Text>], alignments: [unicode.Align]) -> Text {
  unicode.format_table(rows, alignments).lines().map(row => "  {row.trim_end()}\n").join("")
}
