// Decides which open container each set goes in. It sees a set only as one `Lot`, so it has no way
// to split one.
//
// Lots are placed in order of their due dates, and each stays where it is if it can, since every
// move is work at the warehouse. That isn't always the densest possible packing.
import time
import ./cargo { Limit, Load }

// `home` is the position of the container that the set is in now, if it's in one of them.
pub data Lot { id: Text, due: time.Date, load: Load, home: Int? }
  where load.kg >= 0 and load.m3 >= 0

// The inside of one container.
pub type Hold { pub readonly limit: Limit, pub readonly lots: List<Lot> = [], used: Load = Load {} }
  claim @used.kg == @lots.sum(lot => lot.load.kg) and @used.m3 == @lots.sum(lot => lot.load.m3)
  // No container is loaded past either limit.
  claim @lots.sum(lot => lot.load.kg) <= @limit.kg and @lots.sum(lot => lot.load.m3) <= @limit.m3

pub data Packing { holds: List<Hold>, left: List<Lot> }

// Whether the lot would fit if all that's due after it were taken out of the hold.
pub spec fn could_make_room(hold: Hold, lot: Lot) -> Bool {
  as_urgent = hold.lots.filter(other => other.due <= lot.due)
  as_urgent.sum(other => other.load.kg) + lot.load.kg <= hold.limit.kg
    and as_urgent.sum(other => other.load.m3) + lot.load.m3 <= hold.limit.m3
}

pub spec fn are_among(holds: [Hold], left: [Lot], lots: [Lot]) -> Bool {
  (every lot in left { lots.has(lot) })
    and (every hold in holds {
      every lot in hold.lots { lots.has(lot) }
    })
}

pub spec fn times_in(holds: [Hold], left: [Lot], id: Text) -> Int {
  holds.sum(hold => hold.lots.count(lot => lot.id == id)) + left.count(lot => lot.id == id)
}

// All that `pack` claims, for its helpers.
spec fn keeps_the_rules(packed: Packing, lots: [Lot], limits: [Limit]) -> Bool {
  packed.holds.size == limits.size
    and (every at, hold in packed.holds { hold.limit == limits[at] })
    and (every id: Text {
      times_in(packed.holds, packed.left, id) == lots.count(lot => lot.id == id)
    })
    and are_among(packed.holds, packed.left, lots)
    and (every lot in packed.left {
      every hold in packed.holds { not could_make_room(hold, lot) }
    })
}

spec fn is_by_due_date(queue: [Lot]) -> Bool {
  every i in 0..queue.size {
    every j in 0..i { queue[j].due <= queue[i].due }
  }
}

pub fn pack(lots: [Lot], limits: [Limit]) -> Packing {
  claim result.holds.size == limits.size
  claim every at, hold in result.holds { hold.limit == limits[at] }

  // No set is lost, and none is packed twice.
  claim every id: Text {
    times_in(result.holds, result.left, id) == lots.count(lot => lot.id == id)
  }

  // A set is packed with the date and the load that it was given.
  claim are_among(result.holds, result.left, lots)

  // No set is left behind for the sake of one that's due later, or while there's room for it.
  claim every lot in result.left {
    every hold in result.holds { not could_make_room(hold, lot) }
  }

  queue = lots.sorted_by(lot => (lot.due, lot.home is none, -lot.load.m3, -lot.load.kg))

  // Keeping a lot's place for it saves a move, but can scatter earlier lots until one has no room.
  // So places are kept for one more day's lots at a time, unless that costs an earlier day.
  var best = pack_both_ways(queue, limits, spared: 0)
  for at, lot in queue {
    invariant keeps_the_rules(best, queue, limits)

    if queue.get(at + 1) is some(next) and next.due == lot.due { continue }
    rival = pack_both_ways(queue, limits, spared: at + 1)
    if not is_less_urgent(best.left_before(lot.due), rival.left_before(lot.due)) { best = rival }
  }

  best
}

fn Packing.left_before(self, day: time.Date) -> List<Lot> { @left.filter(lot => lot.due < day) }

// Lots that have to move keep clear of the places of the first `spared` in the queue.
fn pack_both_ways(queue: [Lot], limits: [Limit], spared: Int) -> Packing {
  proved require is_by_due_date(queue)
  claim keeps_the_rules(result, queue, limits)

  tight = pack_in_order(queue, limits, spared, :tightest)
  even = pack_in_order(queue, limits, spared, :roomiest)
  if is_less_urgent(even.left, tight.left) { even } else { tight }
}

// Where a lot goes when it has to move. The tightest fit saves large gaps for large sets, and the
// roomiest mixes heavy sets with bulky ones. Neither is always better, so `pack` tries both.
type Strategy = tightest | roomiest

fn pack_in_order(queue: [Lot], limits: [Limit], spared: Int, strategy: Strategy) -> Packing {
  proved require is_by_due_date(queue)
  claim keeps_the_rules(result, queue, limits)

  var holds = limits.map(limit => Hold { limit }), left = List<Lot>()
  var reservations = Reservations.new(queue[..spared], limits)
  for turn, lot in queue {
    invariant holds.size == limits.size and every at, hold in holds { hold.limit == limits[at] }
    invariant every id: Text {
      times_in(holds, left, id) == queue[..turn].count(each => each.id == id)
    }

    invariant are_among(holds, left, queue)
    invariant turn == queue.size or every hold in holds {
      every placed in hold.lots { placed.due <= queue[turn].due }
    }

    invariant every refused in left {
      every hold in holds { not could_make_room(hold, refused) }
    }

    reservations.release(turn, lot)
    if choose_hold(holds, lot, reservations.by_hold, strategy) is some(chosen) {
      holds[chosen].add(lot)
    } else {
      left.push(lot)
    }
  }

  Packing { holds, left }
}

fn Hold.has_room_for(self, lot: Lot) -> Bool { @used.plus(lot.load).is_within(@limit) }

fn Hold.add(edit self, take lot: Lot) {
  proved require @has_room_for(lot)

  @used = @used.plus(lot.load)
  @lots.push(lot)
}

fn choose_hold(holds: [Hold], lot: Lot, reserved: [Load], strategy: Strategy) -> Int? {
  claim if result is some(at) { 0 <= at < holds.size and holds[at].has_room_for(lot) }
  claim if result is none {
    every hold in holds { not hold.has_room_for(lot) }
  }

  if lot.home is some(home) and holds[home].has_room_for(lot) { return home }

  var best: Int? = none, lowest_cost = 0.0
  for at, hold in holds {
    if not hold.has_room_for(lot) { continue }
    cost = strategy.cost(hold.used.plus(reserved[at]).plus(lot.load), hold.limit)
    if best is none or cost < lowest_cost {
      best = at
      lowest_cost = cost
    }
  }

  best
}

// A load that's over the limit would push another set out, so it costs more than any that isn't.
fn Strategy.cost(self, load: Load, limit: Limit) -> F64 {
  fullness = max(F64(load.kg.units) / F64(limit.kg.units), F64(load.m3.units) / F64(limit.m3.units))
  match self {
    :tightest => if load.is_within(limit) { -fullness } else { fullness }
    :roomiest => fullness
  }
}

// Compares two lists of lots that were left behind, each in order of due date.
fn is_less_urgent(left: [Lot], other: [Lot]) -> Bool {
  for at, lot in left {
    rival = other.get(at) else return false
    if lot.due != rival.due { return lot.due > rival.due }
  }

  left.size < other.size
}

// The room in each hold that's taken by lots which are already there, haven't had their turn, and
// are likely to ship. A lot that has to move avoids that room, and takes the place of one that
// would be left behind anyway.
type Reservations { by_hold: List<Load>, is_likely: List<Bool> }

fn Reservations.new(queue: [Lot], limits: [Limit]) -> Reservations {
  var room = Load { kg: limits.sum(limit => limit.kg), m3: limits.sum(limit => limit.m3) }
  var by_hold = List.filled(limits.size, Load {}), is_likely = List<Bool>()
  for lot in queue {
    rest = room.minus(lot.load)
    fits = rest.kg >= 0 and rest.m3 >= 0
    is_likely.push(fits)
    if not fits { continue }
    room = rest
    if lot.home is some(home) { by_hold[home] = by_hold[home].plus(lot.load) }
  }

  Reservations { by_hold, is_likely }
}

// `turn` is the lot's position in the queue, which may be past those that were given to `new`.
fn Reservations.release(edit self, turn: Int, lot: Lot) {
  if turn < @is_likely.size and @is_likely[turn] and lot.home is some(home) {
    @by_hold[home] = @by_hold[home].minus(lot.load)
  }
}
