import random
import ./cargo { Amount }

fn lot(id: Str, day: Int, kg: Amount, m3: Amount, home: Int? = none) -> Lot {
  due = time.Date.of(2027, 3, day) else panic("that's a day in March")
  Lot { id, due, load: Load { kg, m3 }, home }
}

const ten = Limit { kg: 10, m3: 10 }

// The ids in each hold, and then those that are left behind.
fn Packing.summary(self) -> Text {
  holds = @holds.map(hold => hold.lots.map(lot => lot.id).sorted().join(" "))
  "{holds.join(" | ")} / {@left.map(lot => lot.id).join(" ")}"
}

test "a load may meet a limit exactly, but not pass it by a gram or a liter" {
  expect pack([lot("a", 1, 10, 10)], [ten]).summary() == "a / "
  expect pack([lot("a", 1, 10.001, 1)], [ten]).summary() == " / a"
  expect pack([lot("a", 1, 1, 10.001)], [ten]).summary() == " / a"
}

test "with no container, everything is left behind in order of due date" {
  expect pack([lot("b", 2, 1, 1), lot("a", 1, 1, 1)], []).summary() == " / a b"
}

test "a set from a lost container takes the place of the one that's due last, and nothing else moves" {
  lots = [
    lot("b", 2, 1, 5, home: 0),
    lot("c", 3, 1, 5, home: 0),
    lot("d", 4, 1, 5, home: 1),
    lot("e", 5, 1, 5, home: 1),
    lot("a", 1, 1, 5),
  ]
  expect pack(lots, [ten, ten]).summary() == "b c | a d / e"
}

test "on the same due date, a set that's aboard stays, and then the bulkiest goes first" {
  expect pack([lot("a", 1, 1, 9), lot("b", 1, 1, 2, home: 0)], [ten]).summary() == "b / a"
  expect pack([lot("a", 1, 1, 6), lot("b", 1, 1, 7)], [ten]).summary() == "b / a"
  expect pack([lot("a", 1, 6, 1), lot("b", 1, 7, 1)], [ten]).summary() == "b / a"
}

test "a later set fills a gap that an earlier one is too large for" {
  expect pack([lot("a", 1, 1, 7), lot("b", 2, 1, 7), lot("c", 3, 1, 3)], [ten]).summary()
    == "a c / b"
}

test "a large gap is saved for a large set" {
  lots = [lot("a", 1, 1, 5), lot("b", 2, 1, 5), lot("c", 3, 1, 10)]
  expect pack(lots, [ten, ten]).summary() == "a b | c / "
}

test "heavy sets are mixed with bulky ones" {
  lots = [lot("a", 1, 5, 1), lot("b", 2, 5, 1), lot("c", 3, 1, 9), lot("d", 4, 1, 9)]
  expect pack(lots, [ten, ten]).summary() == "a c | b d / "
}

test "a set isn't left behind so that one that's due later can stay where it is" {
  lots = [lot("a", 1, 1, 5), lot("b", 2, 1, 3), lot("c", 3, 1, 9)]
  expect pack(lots, [ten, ten]).summary() == "a b | c / "
  expect pack(lots + [lot("d", 4, 1, 3, home: 1)], [ten, ten]).summary() == "a b | c / d"
}

test "a set that's aboard stays if a newcomer to its container has room in another" {
  lots = [
    lot("a", 1, 7, 1, home: 1),
    lot("b", 2, 4, 6, home: 0),
    lot("c", 3, 9, 5),
    lot("d", 4, 1, 2),
    lot("e", 5, 6, 3, home: 0),
  ]
  expect pack(lots, [ten, ten]).summary() == "b e | a d / c"

  // A later set doesn't get the room that this needs.
  expect pack(lots + [lot("f", 6, 3, 2)], [ten, ten]).summary() == "b e | a d / c f"
}

test "keeping it aboard doesn't cost sets that are due on the same day their room" {
  lots = [
    lot("a", 1, 7, 1, home: 1),
    lot("b", 2, 4, 6, home: 0),
    lot("c", 3, 9, 5),
    lot("d", 4, 1, 2),
    lot("e", 5, 6, 3, home: 0),
    lot("f", 5, 1.5, 4),
    lot("g", 5, 1.5, 4),
  ]
  expect pack(lots, [ten, ten]).summary() == "b d | a f g / c e"
}

type Small = Int where 1 <= it <= 8
type Place = Int where 0 <= it <= 2

test "packing again moves nothing" (drawn: List<(Small, Small, Small, Place?)>) {
  limits = [ten, Limit { kg: 20, m3: 7 }, Limit { kg: 7, m3: 20 }]
  var lots = List<Lot>()
  for at, (day, kg, m3, home) in drawn {
    lots.push(lot("{at}", day, Amount.units(kg * 1000), Amount.units(m3 * 1000), home))
  }

  first = pack(lots, limits)
  var settled = first.left.map(lot => Lot { ..lot, home: none })
  for at, hold in first.holds {
    settled.append(hold.lots.map(lot => Lot { ..lot, home: at }))
  }

  for at, hold in pack(settled, limits).holds {
    expect hold.lots.size == first.holds[at].lots.size and hold.lots.all(lot => lot.home == at)
  }
}

// How many of the lots that are left behind are due on each day, up to `last`.
fn Packing.left_each_day(self, last: Int) -> List<Int> {
  List.filled_by(last, at => @left.count(lot => lot.due.day == at + 1))
}

test "making way for a later set doesn't cost an earlier day its room" {
  lots = [
    lot("a", 1, 4.546, 5.873),
    lot("b", 1, 2.193, 6.590),
    lot("c", 1, 4.724, 2.236),
    lot("d", 2, 5.698, 7.480),
    lot("e", 2, 5.602, 3.340),
    lot("f", 2, 1.055, 1.327),
    lot("g", 2, 5.721, 1.681),
    lot("h", 3, 3.290, 6.538),
    lot("i", 3, 3.679, 7.295, home: 3),
    lot("j", 4, 1.475, 2.660, home: 2),
    lot("k", 4, 4.736, 9.145),
    lot("l", 4, 1.229, 6.876, home: 2),
    lot("m", 4, 1.061, 7.121),
    lot("n", 5, 3.549, 1.628),
    lot("o", 5, 2.613, 2.275),
    lot("p", 5, 1.678, 2.580, home: 2),
    lot("q", 5, 3.087, 4.038),
    lot("r", 5, 6.427, 9.231),
    lot("s", 6, 4.022, 4.968, home: 0),
    lot("t", 6, 6.794, 1.837, home: 1),
    lot("u", 6, 7.292, 7.236),
    lot("v", 6, 6.384, 7.270),
  ]
  limits = [ten, ten, ten, ten]
  expect pack(lots, limits).left_each_day(3) == [0, 0, 1]
}

// Returns lots that are due on six days, about half of them aboard.
fn drawn_lots(edit rng: random.Rng, holds: Int, most_kg: Int) -> List<Lot> {
  var lots = List<Lot>()
  for at in 0..4 + rng.below(8) {
    kg = Amount.units(1000 + rng.below(1000 * (most_kg - 1)))
    m3 = Amount.units(1000 + rng.below(9000))
    place = rng.below(2 * holds)
    lots.push(lot("{at}", 1 + rng.below(6), kg, m3, if place < holds { place } else { none }))
  }

  lots
}

// Few packings are tight enough to show a difference, so each seed stands for many.
test "the sets that are due by a day do no worse for there being later ones" (seed: u64) {
  var rng = random.new(seed)
  for _ in 0..100 {
    limits = List.filled(2 + rng.below(3), ten)
    lots = drawn_lots(edit rng, limits.size, most_kg: 6)
    together = pack(lots, limits)
    for day in 1..6 {
      alone = pack(lots.filter(lot => lot.due.day <= day), limits)

      // The earliest day on which they differ decides.
      expect together.left_each_day(day) <= alone.left_each_day(day)
    }
  }
}

fn fits(lots: [Lot]) -> Bool {
  lots.sum(lot => lot.load.kg) <= ten.kg and lots.sum(lot => lot.load.m3) <= ten.m3
}

// Whether `waiting` could be back in its hold, with one newcomer sent to another, and no set that's
// due earlier having a better right to the room.
fn could_stay(packed: Packing, waiting: Lot) -> Bool {
  home = waiting.home else return false
  here = packed.holds[home].lots
  here.any(newcomer => {
    if newcomer.home == home { return false }
    staying = here.filter(lot => lot != newcomer) + [waiting]
    fits(staying)
      and packed.holds.any(other => not other.lots.has(newcomer) and fits(other.lots + [newcomer]))
      and not packed.left.any(earlier => {
        earlier.due < waiting.due
          and fits(staying.filter(lot => lot.due <= earlier.due) + [earlier])
      })
  })
}

test "no set that was aboard waits if it could stay by sending one newcomer elsewhere" (seed: u64) {
  var rng = random.new(seed)
  for _ in 0..200 {
    limits = List.filled(2 + rng.below(3), ten)
    packed = pack(drawn_lots(edit rng, limits.size, most_kg: 10), limits)
    expect not packed.left.any(lot => could_stay(packed, lot))
  }
}

test "each hold's lots stay in order of due date, for the report" (seed: u64) {
  var rng = random.new(seed)
  for _ in 0..100 {
    packed = pack(drawn_lots(edit rng, 3, most_kg: 10), [ten, ten, ten])
    expect packed.holds.all(hold => hold.lots.map(lot => lot.due).is_sorted())
  }
}
