// Decides which open container each set goes in. It sees a set only as one `Lot`, so it has no way
// to split one.
//
// Lots are placed in order of their due dates, and each stays where it is if it can, since every
// move is work at the warehouse. One that was aboard isn't left behind if a newcomer to its
// container can make way for it. That isn't always the densest possible packing.
import time
import ./cargo { Limit, Load }

// `home` is the position of the container that the set is in now, if it's in one of them.
pub data Lot { id: Text, due: time.Date, load: Load, home: Int? }
  where load.kg >= 0 and load.m3 >= 0

// The inside of one container, with its lots in order of due date.
pub type Hold { pub readonly limit: Limit, pub readonly lots: List<Lot> = [], used: Load = Load {} }
  claim @used.kg == @lots.sum(lot => lot.load.kg) and @used.m3 == @lots.sum(lot => lot.load.m3)
  // No container is loaded past either limit.
  claim @lots.sum(lot => lot.load.kg) <= @limit.kg and @lots.sum(lot => lot.load.m3) <= @limit.m3

pub data Packing { holds: List<Hold>, left: List<Lot> }

// Whether the lot would fit if all that's due after it were taken out of the hold.
pub spec fn could_make_room(hold: Hold, lot: Lot) -> Bool {
  as_urgent = hold.lots.filter(other => other.due <= lot.due)
  as_urgent.sum(other => other.load.kg) + lot.load.kg <= hold.limit.kg
    and as_urgent.sum(other => other.load.m3) + lot.load.m3 <= hold.limit.m3
}

pub spec fn are_among(holds: [Hold], left: [Lot], lots: [Lot]) -> Bool {
  (every lot in left { lots.has(lot) })
    and (every hold in holds {
      every lot in hold.lots { lots.has(lot) }
    })
}

pub spec fn times_in(holds: [Hold], left: [Lot], id: Text) -> Int {
  holds.sum(hold => hold.lots.count(lot => lot.id == id)) + left.count(lot => lot.id == id)
}

spec fn times_named(lots: [Lot], id: Text) -> Int { lots.count(lot => lot.id == id) }

// All that `pack` claims, for its helpers.
spec fn keeps_the_rules(packed: Packing, lots: [Lot], limits: [Limit]) -> Bool {
  packed.holds.size == limits.size
    and (every at, hold in packed.holds { hold.limit == limits[at] })
    and (every id: Text {
      times_in(packed.holds, packed.left, id) == lots.count(lot => lot.id == id)
    })
    and are_among(packed.holds, packed.left, lots)
    and is_fair(packed)
}

spec fn is_fair(packed: Packing) -> Bool {
  every lot in packed.left {
    every hold in packed.holds { not could_make_room(hold, lot) }
  }
}

spec fn Packing.has(self, lot: Lot) -> Bool {
  @left.has(lot) or any hold in @holds { hold.lots.has(lot) }
}

spec fn has_holds_of(packed: Packing, earlier: Packing) -> Bool {
  packed.holds.size == earlier.holds.size
    and every at, hold in packed.holds { hold.limit == earlier.holds[at].limit }
}

// The same lots and holds, with the lots perhaps in other places.
spec fn is_rearranged(packed: Packing, earlier: Packing) -> Bool {
  has_holds_of(packed, earlier)
    and (every id: Text {
      times_in(packed.holds, packed.left, id) == times_in(earlier.holds, earlier.left, id)
    })
    and (every lot: Lot {
      if packed.has(lot) { earlier.has(lot) }
    })
}

spec fn is_by_due_date(queue: [Lot]) -> Bool {
  every i in 0..queue.size {
    every j in 0..i { queue[j].due <= queue[i].due }
  }
}

pub fn pack(lots: [Lot], limits: [Limit]) -> Packing {
  claim result.holds.size == limits.size
  claim every at, hold in result.holds { hold.limit == limits[at] }

  // No set is lost, and none is packed twice.
  claim every id: Text {
    times_in(result.holds, result.left, id) == lots.count(lot => lot.id == id)
  }

  // A set is packed with the date and the load that it was given.
  claim are_among(result.holds, result.left, lots)

  // No set is left behind for the sake of one that's due later, or while there's room for it.
  claim every lot in result.left {
    every hold in result.holds { not could_make_room(hold, lot) }
  }

  queue = lots.sorted_by(lot => (lot.due, lot.home is none, -lot.load.m3, -lot.load.kg))

  // Keeping a lot's place for it saves a move, but can scatter earlier lots until one has no room.
  // So places are kept for one more day's lots at a time, unless that costs an earlier day.
  var best = pack_both_ways(queue, limits, spared: 0)
  for at, lot in queue {
    invariant keeps_the_rules(best.packed, queue, limits)

    if queue.get(at + 1) is some(next) and next.due == lot.due { continue }
    rival = pack_both_ways(queue, limits, spared: at + 1)
    if rival.can_replace(best, lot.due) { best = rival }
  }

  best.packed
}

// The due dates of some lots that got no room, in order.
type Shortfall = List<time.Date>

// The earliest day on which they differ decides.
fn is_no_worse(shortfall: [time.Date], other: [time.Date]) -> Bool {
  for at, due in shortfall {
    others_due = other.get(at) else return false
    if due != others_due { return due > others_due }
  }

  true
}

fn before_day(shortfall: [time.Date], day: time.Date) -> Shortfall {
  shortfall.filter(due => due < day)
}

// What comes of keeping the places of some lots. `shortfall_at_turn` counts each lot that found no
// room at its turn, even if way was then made for it.
type Attempt { packed: Packing, shortfall_at_turn: Shortfall }

fn Attempt.final_shortfall(self) -> Shortfall { @packed.left.map(lot => lot.due) }

// Whether keeping the places of `day`'s lots too costs no earlier day. Making way only counts in
// its favor if it's no worse on any day. Otherwise a move, even one for a later lot, could let in
// an attempt that costs this day.
fn Attempt.can_replace(self, best: Attempt, day: time.Date) -> Bool {
  to_match = best.final_shortfall()
  is_no_worse(before_day(@shortfall_at_turn, day), before_day(to_match, day))
    or is_no_worse(@final_shortfall(), to_match)
}

// Lots that have to move keep clear of the places of the first `spared` in the queue.
fn pack_both_ways(queue: [Lot], limits: [Limit], spared: Int) -> Attempt {
  proved require is_by_due_date(queue)
  claim keeps_the_rules(result.packed, queue, limits)

  tight = pack_in_order(queue, limits, spared, :tightest)
  even = pack_in_order(queue, limits, spared, :roomiest)
  is_tight_best = is_no_worse(tight.final_shortfall(), even.final_shortfall())
  is_tight_best_at_turn = is_no_worse(tight.shortfall_at_turn, even.shortfall_at_turn)

  // The two parts may come from different strategies. Either one's turns can show that these places
  // cost no earlier day, and the packing that's kept ends up no worse than that one's.
  Attempt {
    packed: if is_tight_best { take tight.packed } else { take even.packed },
    shortfall_at_turn: if is_tight_best_at_turn {
      take tight.shortfall_at_turn
    } else {
      take even.shortfall_at_turn
    },
  }
}

// Where a lot goes when it has to move. The tightest fit saves large gaps for large sets, and the
// roomiest mixes heavy sets with bulky ones. Neither is always better, so `pack` tries both.
type Strategy = tightest | roomiest

// A packing that's being made, by one strategy.
type Packer {
  packed: Packing,
  strategy: Strategy,
  reservations: Reservations,
  misfits: Misfits = Misfits {},
  shortfall_at_turn: Shortfall = [],
}

fn pack_in_order(queue: [Lot], limits: [Limit], spared: Int, strategy: Strategy) -> Attempt {
  proved require is_by_due_date(queue)
  claim keeps_the_rules(result.packed, queue, limits)

  var packer = Packer {
    packed: Packing { holds: limits.map(limit => Hold { limit }), left: [] },
    strategy,
    reservations: Reservations.new(queue[..spared], limits),
  }

  var tried = 0
  for turn, lot in queue {
    invariant every id: Text {
      times_in(packer.packed.holds, packer.packed.left, id)
        == queue[..turn].count(each => each.id == id)
    }

    invariant every each: Lot {
      if packer.packed.has(each) {
        queue.has(each) and (turn == queue.size or each.due <= queue[turn].due)
      }
    }

    packer.reservations.release(turn, lot)
    packer.place(lot)
    if queue.get(turn + 1) is some(next) and next.due == lot.due { continue }

    // Any sooner, a move could cost this day's lots their room. Any later, later lots could take
    // it.
    packer.keep_aboard(tried)
    tried = packer.packed.left.size
  }

  Attempt { packed: take packer.packed, shortfall_at_turn: take packer.shortfall_at_turn }
}

// Puts the lot in a hold, or else leaves it behind.
fn Packer.place(edit self, lot: Lot) {
  // Nothing that's in a hold is due later, so there's nothing to take out for it.
  proved require is_fair(@packed) and every hold in @packed.holds {
    every placed in hold.lots { placed.due <= lot.due }
  }

  claim has_holds_of(@packed, old @packed)
  claim every id: Text {
    times_in(@packed.holds, @packed.left, id)
      == times_in(old @packed.holds, old @packed.left, id) + if lot.id == id { 1 } else { 0 }
  }

  claim every each: Lot {
    if @packed.has(each) { (old @packed).has(each) or each == lot }
  }

  claim is_fair(@packed)

  if @choose_hold(lot) is some(chosen) {
    @packed.holds[chosen].add(lot)
  } else {
    @packed.left.push(lot)
    @shortfall_at_turn.push(lot.due)
  }
}

// Makes way for each lot that's left, apart from the first `tried`. One move can make another
// possible, so after any, they all get another try.
fn Packer.keep_aboard(edit self, tried: Int) {
  proved require is_fair(@packed)
  claim is_rearranged(@packed, old @packed) and is_fair(@packed)

  var at = tried, has_moved = false
  while at < @packed.left.size {
    if @make_way_for(at) { has_moved = true } else { at += 1 }
    if has_moved and at >= @packed.left.size {
      at = 0
      has_moved = false
    }
  }
}

// Puts a lot that's been left behind back in its hold, by sending one newcomer to another. Returns
// false if there's no such move.
fn Packer.make_way_for(edit self, waiting: Int) -> Bool {
  proved require is_fair(@packed)
  claim is_rearranged(@packed, old @packed) and is_fair(@packed)

  lot = @packed.left[waiting]
  home = lot.home else return false
  hold = @packed.holds[home]
  for at, newcomer in reverse hold.lots {
    if newcomer.home == home { continue }
    if not hold.used.minus(newcomer.load).plus(lot.load).is_within(hold.limit) { continue }
    if @misfits.rule_out(newcomer.load) { continue }

    other = @choose_hold(newcomer, except: home) else {
      // That search left out this hold. If it has room for another such load, a newcomer from
      // elsewhere could come here, so the load isn't a misfit.
      if not hold.has_room_for(newcomer) { @misfits.add(newcomer.load) }
      continue
    }

    (refilled, left) = hold.without(at).refilled(@packed.left, first: waiting)

    // A lot that's due earlier may have a better right to the room.
    if left.any(each => refilled.would_make_room_for(each)) { continue }

    @misfits.forget_those_that_fit(refilled)
    @packed.holds[other].add(newcomer)
    @packed.holds[home] = refilled
    @packed.left = left
    return true
  }

  false
}

fn Packer.choose_hold(self, lot: Lot, except: Int? = none) -> Int? {
  claim if result is some(at) {
    0 <= at < @packed.holds.size and @packed.holds[at].has_room_for(lot) and at != except
  }

  claim if result is none {
    every at, hold in @packed.holds { at == except or not hold.has_room_for(lot) }
  }

  if lot.home is some(home) and home != except and @packed.holds[home].has_room_for(lot) {
    return home
  }

  var best: Int? = none, lowest_cost = 0.0
  for at, hold in @packed.holds {
    if not hold.has_room_for(lot) or at == except { continue }
    cost = @strategy.cost(hold.used.plus(@reservations.by_hold[at]).plus(lot.load), hold.limit)
    if best is none or cost < lowest_cost {
      best = at
      lowest_cost = cost
    }
  }

  best
}

// Adds `lots[first]`, and then any others that fit. Returns the hold, and the lots that don't.
fn Hold.refilled(self, lots: [Lot], first: Int) -> (Hold, List<Lot>) {
  proved require 0 <= first < lots.size and @has_room_for(lots[first])

  claim result.0.limit == @limit
  claim every id: Text {
    times_named(result.0.lots, id) + times_named(result.1, id)
      == times_named(@lots, id) + times_named(lots, id)
  }

  claim every lot in result.0.lots { @lots.has(lot) or lots.has(lot) }
  claim every lot in result.1 { lots.has(lot) }

  var hold = copy self, left = List<Lot>()
  hold.add(lots[first])
  for at, lot in lots {
    invariant every id: Text {
      times_named(hold.lots, id) + times_named(left, id)
        == times_named(@lots, id)
          + times_named(lots[..at], id)
          + if at <= first and lots[first].id == id { 1 } else { 0 }
    }

    if at == first { continue }
    if hold.has_room_for(lot) { hold.add(lot) } else { left.push(lot) }
  }

  (hold, left)
}

fn Hold.without(self, at: Int) -> Hold {
  require 0 <= at < @lots.size

  claim result.limit == @limit and result.used == @used.minus(@lots[at].load)
  claim result.lots == @lots.without(at)

  var lots = copy @lots
  lot = lots.remove(at)
  Hold { limit: @limit, lots, used: @used.minus(lot.load) }
}

fn Hold.would_make_room_for(self, lot: Lot) -> Bool {
  claim result == could_make_room(self, lot)

  var load = lot.load
  for other in @lots {
    if other.due <= lot.due { load = load.plus(other.load) }
  }

  load.is_within(@limit)
}

fn Hold.has_room_for(self, lot: Lot) -> Bool { @used.plus(lot.load).is_within(@limit) }

fn Hold.add(edit self, take lot: Lot) {
  proved require @has_room_for(lot)

  claim @limit == old @limit
  claim every id: Text {
    times_named(@lots, id) == times_named(old @lots, id) + if lot.id == id { 1 } else { 0 }
  }

  claim every each in @lots { (old @lots).has(each) or each == lot }
  claim every other: Lot {
    if could_make_room(self, other) { could_make_room(old self, other) }
  }

  @used = @used.plus(lot.load)
  at = @lots.find_last_where(other => other.due <= lot.due) else -1
  @lots.insert(at + 1, lot)
}

// A load that's over the limit would push another set out, so it costs more than any that isn't.
fn Strategy.cost(self, load: Load, limit: Limit) -> F64 {
  fullness = max(F64(load.kg.units) / F64(limit.kg.units), F64(load.m3.units) / F64(limit.m3.units))
  match self {
    :tightest => if load.is_within(limit) { -fullness } else { fullness }
    :roomiest => fullness
  }
}

// The room in each hold that's taken by lots which are already there, haven't had their turn, and
// are likely to ship. A lot that has to move avoids that room, and takes the place of one that
// would be left behind anyway.
type Reservations { by_hold: List<Load>, is_likely: List<Bool> }

fn Reservations.new(queue: [Lot], limits: [Limit]) -> Reservations {
  var room = Load { kg: limits.sum(limit => limit.kg), m3: limits.sum(limit => limit.m3) }
  var by_hold = List.filled(limits.size, Load {}), is_likely = List<Bool>()
  for lot in queue {
    rest = room.minus(lot.load)
    fits = rest.kg >= 0 and rest.m3 >= 0
    is_likely.push(fits)
    if not fits { continue }
    room = rest
    if lot.home is some(home) { by_hold[home] = by_hold[home].plus(lot.load) }
  }

  Reservations { by_hold, is_likely }
}

// `turn` is the lot's position in the queue, which may be past those that were given to `new`.
fn Reservations.release(edit self, turn: Int, lot: Lot) {
  if turn < @is_likely.size and @is_likely[turn] and lot.home is some(home) {
    @by_hold[home] = @by_hold[home].minus(lot.load)
  }
}

// The smallest loads that are known to fit in no hold. Once the holds are nearly full, this saves
// searching them all for each newcomer.
type Misfits { loads: List<Load> = [] }

fn Misfits.rule_out(self, load: Load) -> Bool { @loads.any(each => is_as_large(load, each)) }

fn Misfits.add(edit self, load: Load) {
  @loads.retain(each => not is_as_large(each, load))
  @loads.push(load)
}

// A hold can only gain room by losing a newcomer.
fn Misfits.forget_those_that_fit(edit self, hold: Hold) {
  @loads.retain(each => not hold.used.plus(each).is_within(hold.limit))
}

fn is_as_large(load: Load, other: Load) -> Bool { load.kg >= other.kg and load.m3 >= other.m3 }
