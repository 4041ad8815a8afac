import ./records { Booked }
import ./samples { agreed, container }

fn contents(containers: [Booked]) -> List<Contents> { agreed(containers).booking.contents() }

fn changed(entry: Entry, listed: [Booked]) -> Text {
  Set.of(entry.changed_at_broker(agreed(listed))).keys().sorted().join(" ")
}

test "without the broker's list, only a container that the carrier had can count as changed" {
  entry = Entry { original: contents([container("Y", "a"), container("Z", "b")]), sent: [] }
  expect changed(entry, [container("X", "c"), container("Y", "a"), container("Z", "b")]) == ""
  expect changed(entry, [container("X", "c"), container("Y", "d")]) == "Y Z"
}

test "a port that the broker has gained is only a change if the journal has ports and its list" {
  (has_ports, has_list) = (each(true, false), each(true, false))
  entry = Entry {
    original: contents([container("Y", "a", port: if has_ports { "Brest" } else { none })]),
    sent: [],
    original_list: if has_list { contents([container("Y", "a")]) } else { none },
  }

  expect changed(entry, [container("Y", "a", port: "Brest")])
    == if has_ports and has_list { "Y" } else { "" }
}
