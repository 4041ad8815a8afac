#!/usr/bin/env python3
# Runs the built program, $PROGRAM, on a booking far larger than a real one, and checks what the servers end up with.
# It does so without ports, then with them, and then with a third of the sets cancelled.
import collections
import json
import os
import pathlib
import random
import sys
from decimal import Decimal

sys.path.insert(0, str(pathlib.Path(__file__).resolve().parent.parent / "demo"))
import servers

CONTAINERS, SETS_IN_EACH, MAX_KG, MAX_M3 = 1000, 40, 4000, 67

rng = random.Random(1)
products = {
    f"product {n}": [
        {"contents": "parts", "kg": rng.randint(50, 450) / 10, "m3": rng.randint(100, 700) / 1000}
        for _ in range(rng.randint(2, 6))
    ]
    for n in range(30)
}
sets = [
    {
        "id": f"S{n}",
        "buyer": f"buyer {rng.randrange(50)}",
        "product": rng.choice(list(products)),
        "due": f"2027-03-{rng.randint(1, 28):02}",
        **({"ready": "2027-02-01"} if n % 97 == 0 else {}),
    }
    for n in range(CONTAINERS * SETS_IN_EACH)
]
shipment = {"booking": "LARGE", "products": products, "sets": sets}
by_id = {each["id"]: each for each in sets}


def load_of(ids):
    cartons = [carton for id in ids for carton in products[by_id[id]["product"]]]
    return tuple(sum(Decimal(str(carton[unit])) for carton in cartons) for unit in ("kg", "m3"))


def fits(ids):
    kg, m3 = load_of(ids)
    return kg <= MAX_KG and m3 <= MAX_M3


# Some of these start out overloaded.
loads = {f"C{n}": [each["id"] for each in sets[n::CONTAINERS]] for n in range(CONTAINERS)}
sealed = {number for number in list(loads)[:100] if fits(loads[number])}
dropped = set(list(loads)[-150:])


def check(shipment, ports):
    pathlib.Path("shipment.json").write_text(json.dumps(shipment))
    booking = servers.Booking(shipment, loads, MAX_KG, MAX_M3, sealed, dropped, ports)
    run = booking.run([os.environ["PROGRAM"], "shipment.json"], capture_output=True, encoding="utf-8")
    assert run.returncode == 0, (run.stdout[-1000:], run.stderr)

    booked, listed = (
        {each["number"]: (each["cartons"], each.get("port")) for each in server.record["containers"] if each["cartons"]}
        for server in (booking.carrier, booking.broker)
    )
    assert booked == listed

    aboard = collections.Counter()
    for number, (cartons, port) in booked.items():
        counts = collections.Counter(carton["set"] for carton in cartons)
        assert fits(counts)
        assert all(count == len(products[by_id[id]["product"]]) for id, count in counts.items())
        assert list(counts) == loads[number] if number in sealed else all("ready" not in by_id[id] for id in counts)
        assert port == shipment.get("reroute", {}).get(number, ports.get(number))
        assert number in sealed or all(shipment.get("ports", {}).get(by_id[id]["buyer"]) == port for id in counts)
        aboard.update(counts.keys())
    assert set(aboard.values()) == {1}

    # A cancelled set is taken off the container that it started in, unless that's sealed.
    cancelled = set(shipment.get("cancelled", []))
    first_place = {id: number for number, ids in loads.items() for id in ids}
    taken_off = [id for id in by_id if id in cancelled and first_place[id] not in sealed]
    assert not any(id in aboard for id in taken_off)
    assert [line for line in run.stdout.splitlines() if line.startswith("Cancelled")] == [
        f"Cancelled: {id} for {by_id[id]['buyer']}, taken off {first_place[id]}." for id in taken_off
    ]

    # Every other set is printed once, either in a container or for its buyer to receive later.
    printed = [line.split()[0] for line in run.stdout.splitlines() if line.startswith("  S") and line[3].isdigit()]
    assert sorted(printed + taken_off) == sorted(by_id) and set(printed[: len(aboard)]) == set(aboard)


check(shipment, ports={})

# Only the reroutes give the last of the 20 ports any containers.
buyers_ports = {f"buyer {n}": f"port {n % 20}" for n in range(50)}
reroute = {f"C{n}": "port 19" for n in range(200, 240)}
check({**shipment, "ports": buyers_ports, "reroute": reroute}, {f"C{n}": f"port {n % 19}" for n in range(CONTAINERS)})

check({**shipment, "cancelled": rng.sample(list(by_id), len(sets) // 3)}, ports={})
