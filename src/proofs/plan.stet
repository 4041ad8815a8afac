// The lemmas that carry what's proved of lots over to cartons and containers.
part of plan

// ## From lots to cartons

spec fn stands_for_its_set(lot: Lot, wanted: Orders) -> Bool {
  wanted.sets.get(lot.id) is some(set)
    and lot.due == set.due
    and lot.load.kg == set.cartons.sum(carton => carton.kg)
    and lot.load.m3 == set.cartons.sum(carton => carton.m3)
}

spec fn cartons_of_lots(lots: [Lot], wanted: Orders) -> [Carton] {
  last = lots.last() else return []
  cartons_of_lots(lots[..lots.size - 1], wanted) + file_cartons(wanted, last.id)
}

proof fn cartons_weigh_as_lots(lots: [Lot], wanted: Orders) {
  require every lot in lots { stands_for_its_set(lot, wanted) }

  claim cartons_of_lots(lots, wanted).sum(carton => carton.kg) == lots.sum(lot => lot.load.kg)
  claim cartons_of_lots(lots, wanted).sum(carton => carton.m3) == lots.sum(lot => lot.load.m3)

  if lots.size > 0 { cartons_weigh_as_lots(lots[..lots.size - 1], wanted) }
}

proof fn cartons_are_due_as_lots(lots: [Lot], wanted: Orders, day: time.Date) {
  require every lot in lots { stands_for_its_set(lot, wanted) }

  claim due_by(cartons_of_lots(lots, wanted), wanted, day)
    == cartons_of_lots(lots.filter(lot => lot.due <= day), wanted)

  if lots.last() is some(last) {
    cartons_are_due_as_lots(lots[..lots.size - 1], wanted, day)
    spec added = file_cartons(wanted, last.id)
    prove due_by(added, wanted, day) == if last.due <= day { added } else { [] }
  }
}

proof fn a_set_has_its_cartons_once(lots: [Lot], wanted: Orders, id: Text) {
  require lots.count(lot => lot.id == id) <= 1

  claim cartons_of_lots(lots, wanted).filter(carton => carton.set == id)
    == if lots.count(lot => lot.id == id) == 1 { file_cartons(wanted, id) } else { [] }

  if lots.last() is some(last) {
    a_set_has_its_cartons_once(lots[..lots.size - 1], wanted, id)
  }
}

// ## From a hold to a container

spec fn times_held(hold: Hold, id: Text) -> Int { hold.lots.count(lot => lot.id == id) }

// A container that's given the cartons of a hold keeps the rules that the hold does.
spec fn is_loaded_as(container: Booked, hold: Hold, wanted: Orders) -> Bool {
  is_within_limits(container)
    and has_whole_sets(container, wanted)
    and has_file_cartons(container, wanted)
    and (every id: Text { container.carries(id) == (times_held(hold, id) > 0) })
}

proof fn loading_a_hold(container: Booked, hold: Hold, wanted: Orders) {
  require container.cartons == cartons_of_lots(hold.lots, wanted)
  require container.max_kg == hold.limit.kg and container.max_m3 == hold.limit.m3
  require every lot in hold.lots { stands_for_its_set(lot, wanted) }
  require every id: Text { times_held(hold, id) <= 1 }

  claim is_loaded_as(container, hold, wanted)

  cartons_weigh_as_lots(hold.lots, wanted)
  prove every id: Text { container.carries(id) == (times_held(hold, id) > 0) } by {
    a_set_has_its_cartons_once(hold.lots, wanted, id)
  }

  prove has_file_cartons(container, wanted) by {
    prove every carton in container.cartons {
      wanted.sets.get(carton.set) is some(set)
        and container.cartons.filter(other => other.set == carton.set) == set.cartons
    } by {
      a_set_has_its_cartons_once(hold.lots, wanted, carton.set)
    }
  }

  file_cartons_are_whole(container, wanted)
}

proof fn file_cartons_are_whole(container: Booked, wanted: Orders) {
  require has_file_cartons(container, wanted)
  claim has_whole_sets(container, wanted)

  prove every carton in container.cartons {
    readiness.has_all_of(container.cartons, wanted, carton.set)
  } by {
    filter_is(container.cartons, other => other.set == carton.set)
  }
}

// Rule 7 means the same of a container's cartons as it does of a hold's lots.
proof fn no_room_for_a_lot(
  container: Booked,
  hold: Hold,
  lot: Lot,
  set: FurnitureSet,
  wanted: Orders,
) {
  require container.cartons == cartons_of_lots(hold.lots, wanted)
  require container.max_kg == hold.limit.kg and container.max_m3 == hold.limit.m3
  require every each in hold.lots { stands_for_its_set(each, wanted) }
  require stands_for_its_set(lot, wanted) and wanted.sets.get(lot.id) == set
  require container.port == set.port

  claim could_take(container, set, wanted) == packing.could_make_room(hold, lot)

  cartons_are_due_as_lots(hold.lots, wanted, lot.due)
  cartons_weigh_as_lots(hold.lots.filter(other => other.due <= lot.due), wanted)
}

// ## From a packing to all the open containers

// A set that was given to the packing once is in one hold, or else is left behind.
proof fn one_place(packed: Packing, id: Text) {
  require packing.times_in(packed.holds, packed.left, id) <= 1

  claim every hold in packed.holds {
    times_held(hold, id) <= packing.times_in(packed.holds, packed.left, id)
  }

  claim every i, one in packed.holds {
    every j, other in packed.holds {
      i == j or times_held(one, id) == 0 or times_held(other, id) == 0
    }
  }

  claim if packing.times_in(packed.holds, packed.left, id) == 1 {
    (any lot in packed.left { lot.id == id })
      or (any hold in packed.holds { times_held(hold, id) > 0 })
  }
}

// The open containers keep the rules, and have only sets that need room for their port.
spec fn are_well_loaded(open: [Booked], wanted: Orders, shown: Records) -> Bool {
  (every container in open {
    is_within_limits(container)
      and has_whole_sets(container, wanted)
      and has_file_cartons(container, wanted)
  })
    and (every container in open {
      every carton in container.cartons { needs_room(wanted, shown, container.port, carton.set) }
    })
    and (every i, one in open {
      every j, other in open { i == j or readiness.share_no_set(one, other) }
    })
    and (every id, set in wanted.sets {
      if needs_room(wanted, shown, set.port, id) {
        (any container in open { container.carries(id) })
          or (every container in open { not could_take(container, set, wanted) })
      }
    })
}

proof fn loading_a_packing(
  loaded: [Booked],
  packed: Packing,
  lots: [Lot],
  wanted: Orders,
  shown: Records,
  port: Text?,
) {
  require every id: Text {
    packing.times_in(packed.holds, packed.left, id)
      == if needs_room(wanted, shown, port, id) { 1 } else { 0 }
  }

  require every lot in lots { stands_for_its_set(lot, wanted) }
  require packing.are_among(packed.holds, packed.left, lots)
  require every lot in packed.left {
    every hold in packed.holds { not packing.could_make_room(hold, lot) }
  }

  require loaded.size == packed.holds.size
  require every at, hold in packed.holds {
    loaded[at].cartons == cartons_of_lots(hold.lots, wanted)
      and loaded[at].max_kg == hold.limit.kg
      and loaded[at].max_m3 == hold.limit.m3
      and loaded[at].port == port
  }

  claim are_well_loaded(loaded, wanted, shown)

  prove every at, hold in packed.holds { is_loaded_as(loaded[at], hold, wanted) } by {
    prove every id: Text { times_held(hold, id) <= 1 } by { one_place(packed, id) }
    loading_a_hold(loaded[at], hold, wanted)
  }

  prove every at, container in loaded {
    every carton in container.cartons { needs_room(wanted, shown, port, carton.set) }
  } by {
    prove container.carries(carton.set) and times_held(packed.holds[at], carton.set) > 0
    one_place(packed, carton.set)
  }

  prove every i, one in loaded {
    every j, other in loaded { i == j or readiness.share_no_set(one, other) }
  } by {
    prove every carton in one.cartons { i == j or not other.carries(carton.set) } by {
      prove one.carries(carton.set) and times_held(packed.holds[i], carton.set) > 0
      one_place(packed, carton.set)
      prove i == j or times_held(packed.holds[j], carton.set) == 0
    }
  }

  prove every id, set in wanted.sets {
    if needs_room(wanted, shown, port, id) {
      (any container in loaded { container.carries(id) })
        or (every container in loaded { not could_take(container, set, wanted) })
    }
  } by {
    one_place(packed, id)
    if packed.left.first_where(lot => lot.id == id) is some(lot) {
      prove every at, container in loaded { not could_take(container, set, wanted) } by {
        no_room_for_a_lot(container, packed.holds[at], lot, set, wanted)
      }
    } else if packed.holds.find_where(hold => times_held(hold, id) > 0) is some(at) {
      prove loaded[at].carries(id)
    }
  }
}

// ## From one port to all of them

// Each of these is one of the open containers, and none is here twice.
spec fn are_reloaded(loaded: [Booked], open: [Booked]) -> Bool {
  loaded.all_distinct(container => container.number) and every container in loaded {
    any each in open { is_reloaded(container, each) }
  }
}

// A set only needs room at one port, so another port's containers can't have it too.
proof fn adding_a_port(
  loaded: [Booked],
  added: [Booked],
  open: [Booked],
  port: Text?,
  wanted: Orders,
  shown: Records,
) {
  require open.all_distinct(container => container.number)
  require are_reloaded(loaded, open) and are_well_loaded(loaded, wanted, shown)
  require are_reloaded(added, open) and are_well_loaded(added, wanted, shown)
  require every container in loaded { container.port != port }
  require every container in added { container.port == port }

  claim are_reloaded(loaded + added, open)
  claim are_well_loaded(loaded + added, wanted, shown)
}
