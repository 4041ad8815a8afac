"""Runs a command against a stand-in carrier and broker, which stop when it ends.

    python3 demo/servers.py [--broker-refuses] COMMAND...

They hold the booking of shipment.json, just after the carrier has dropped one of its three containers. The containers
are small, to keep the lists short. The scripts in test/ use these servers too.
"""
import http.server
import json
import os
import pathlib
import subprocess
import sys
import tempfile
import threading

SHIPMENT_FILE = pathlib.Path(__file__).with_name("shipment.json")


class Server(http.server.HTTPServer):
    """Serves one record, on a free port of the loopback address."""

    def __init__(self, path, token, record, drops_empty=False):
        super().__init__(("127.0.0.1", 0), Handler)
        self.path, self.token, self.record, self.drops_empty = path, token, record, drops_empty
        self.url = f"http://127.0.0.1:{self.server_port}"
        self.refuses = False
        threading.Thread(target=self.serve_forever, daemon=True).start()

    def amend(self, amendment):
        if amendment["version"] != self.record["version"]:
            return 409, {"error": "the record has changed"}
        if self.refuses:
            return 422, {"error": "the declaration has been lodged"}

        containers = {each["number"]: each for each in self.record["containers"]}
        for change in amendment["containers"]:
            container = containers.setdefault(change["number"], {"number": change["number"], "sealed": False})
            assert not container["sealed"], "a sealed container was amended"
            container.update(change)

        self.record["containers"] = [each for each in containers.values() if each["cartons"] or not self.drops_empty]
        self.record["version"] += 1
        return 200, {}


class Handler(http.server.BaseHTTPRequestHandler):
    def do_GET(self):
        self.respond(self.server.path, lambda: (200, self.server.record))

    def do_POST(self):
        amendment = json.loads(self.rfile.read(int(self.headers["Content-Length"])))
        self.respond(f"{self.server.path}/amendments", lambda: self.server.amend(amendment))

    def respond(self, path, work):
        if self.headers["Authorization"] != f"Bearer {self.server.token}":
            status, value = 401, {"error": "wrong token"}
        elif self.path != path:
            status, value = 404, {"error": "no such booking"}
        else:
            status, value = work()

        body = json.dumps(value).encode()
        self.send_response(status)
        self.send_header("Content-Type", "application/json")
        self.send_header("Content-Length", str(len(body)))
        self.end_headers()
        self.wfile.write(body)

    def log_message(self, *_):
        pass


class Booking:
    """Both servers. `loads` has the ids of the sets in each container, and the broker hasn't heard of `dropped`.

    `ports` has the port of each container that has one.
    """

    def __init__(self, shipment, loads, max_kg, max_m3, sealed, dropped, ports):
        cartons = {
            each["id"]: [
                {"set": each["id"], "number": number, "buyer": each["buyer"], **carton}
                for number, carton in enumerate(shipment["products"][each["product"]], 1)
            ]
            for each in shipment["sets"]
        }
        listed = [
            {"number": number, "sealed": number in sealed, "cartons": [carton for id in ids for carton in cartons[id]]}
            for number, ids in loads.items()
        ]
        listed = [{**each, "port": ports[each["number"]]} if each["number"] in ports else each for each in listed]
        booked = [{**each, "max_kg": max_kg, "max_m3": max_m3} for each in listed if each["number"] not in dropped]

        reference = shipment["booking"]
        booking = {"version": 1, "cutoff": "2027-01-14", "containers": booked}
        packing_list = {"version": 1, "containers": listed}
        self.carrier = Server(f"/bookings/{reference}", "carrier-placeholder", booking)
        self.broker = Server(f"/packing-lists/{reference}", "broker-placeholder", packing_list, drops_empty=True)
        self.state_folder = tempfile.TemporaryDirectory()

    def run(self, command, **options):
        settings = {
            "CARRIER_URL": self.carrier.url,
            "CARRIER_TOKEN": self.carrier.token,
            "BROKER_URL": self.broker.url,
            "BROKER_TOKEN": self.broker.token,
            "XDG_STATE_HOME": self.state_folder.name,
        }
        return subprocess.run(command, env={**os.environ, **settings}, timeout=300, **options)


def demo_booking():
    loads = {"SGNU1000011": ["H-1", "H-2"], "SGNU2000022": ["T-3", "T-4", "H-4"], "SGNU3000033": ["T-1", "T-2", "H-3"]}
    shipment = json.loads(SHIPMENT_FILE.read_bytes())
    return Booking(shipment, loads, max_kg=500, max_m3=6, sealed={"SGNU1000011"}, dropped={"SGNU3000033"}, ports={})


if __name__ == "__main__":
    command = sys.argv[1:]
    demo = demo_booking()
    if command[:1] == ["--broker-refuses"]:
        demo.broker.refuses = True
        command.pop(0)
    sys.exit(demo.run(command).returncode if command else __doc__)
