// Small orders and records for the tests. Every set is a table and a carton of chairs, which come
// to 30 kg and 1 m3, and every container takes two sets.
import time
import ./cargo { Carton }
import ./orders { FurnitureSet, Orders }
import ./records { Booked, Booking, Listed, PackingList, Records }

pub fn march(day: Int) -> time.Date {
  time.Date.of(2027, 3, day) else panic("that's a day in March")
}

// Returns the cartons of the sets whose ids are given, as in "a b".
pub fn cartons_of(ids: Str) -> List<Carton> {
  var cartons = List<Carton>()
  for set in ids.words() {
    cartons.push(Carton { set, number: 1, buyer: "Hagen", contents: "table", kg: 20, m3: 0.4 })
    cartons.push(Carton { set, number: 2, buyer: "Hagen", contents: "chairs", kg: 10, m3: 0.6 })
  }

  cartons
}

// The sets are due on successive days, in the order given. Those in `slipped` miss the cutoff.
pub fn orders_for(ids: Str, slipped: Str = "", cancelled: Str = "") -> Orders {
  var sets = Map<Text, FurnitureSet>()
  for id in ids.words() {
    sets[id] = FurnitureSet {
      id,
      buyer: "Hagen",
      product: "Bistro",
      due: march(10 + sets.size),
      ready: if slipped.words().has(id) { march(2) } else { none },
      cartons: cartons_of(id),
      is_cancelled: cancelled.words().has(id),
    }
  }

  Orders { booking: "SGN1", sets }
}

// The same, with each set for Hamburg, apart from those in `for_brest`.
pub fn orders_with_ports(ids: Str, for_brest: Str = "") -> Orders {
  var wanted = orders_for(ids)
  wanted.has_ports = true
  for id, edit set in wanted.sets {
    set.port = if for_brest.words().has(id) { "Brest" } else { "Hamburg" }
  }

  wanted
}

pub fn container(number: Str, ids: Str, sealed: Bool = false, port: Text? = none) -> Booked {
  Booked { number, sealed, max_kg: 100, max_m3: 2, cartons: cartons_of(ids), port }
}

pub fn records_of(booked: [Booked], listed: [Booked]) -> Records {
  Records {
    booking: Booking { version: 1, cutoff: march(1), containers: copy booked },
    list: PackingList {
      version: 1,
      containers: listed.map(it => Listed {
        number: it.number,
        sealed: it.sealed,
        cartons: it.cartons,
        port: it.port,
      }),
    },
  }
}

pub fn agreed(containers: [Booked]) -> Records { records_of(containers, containers) }
