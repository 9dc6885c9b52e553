"""Serves made-up readings as both services: python3 services.py PORT. Stops after ten minutes.

The rains come on 15 October 2026, except south of 2°S. East of 38°E, 1 to 10 December is dry.
Further west, the satellite misses those days. It also misses the 5th of each month everywhere.
"""
import json
import signal
import sys
from datetime import date, timedelta
from http.server import BaseHTTPRequestHandler, ThreadingHTTPServer
from urllib.parse import parse_qsl, urlsplit

GAUGES = {"katumani": (-1.583, 37.233), "kitui": (-1.367, 38.011)}


def is_early_december(day):
    return day.month == 12 and day.day <= 10


def reading(latitude, longitude, day):
    is_dry = latitude < -2 or day < date(2026, 10, 15) or longitude > 38 and is_early_december(day)
    mm = 0 if is_dry else [14.2, 9.5, 0.4, 0, 3.1][day.day % 5]
    status = "final" if day < date(2026, 12, 1) else "preliminary"
    return {"date": str(day), "mm": mm, "status": status}


def square_readings(name, days):
    latitude, longitude = map(float, name.split(":"))
    seen = [day for day in days if day.day != 5 and (longitude > 38 or not is_early_december(day))]
    return [reading(latitude, longitude, day) for day in seen]


class Handler(BaseHTTPRequestHandler):
    def do_GET(self):
        url = urlsplit(self.path)
        query = dict(parse_qsl(url.query))
        first, last = date.fromisoformat(query["from"]), date.fromisoformat(query["to"])
        days = [first + timedelta(n) for n in range((last - first).days + 1)]
        if url.path == "/rainfall":
            names = query["squares"].split(",")
            reply = {"squares": {name: square_readings(name, days) for name in names}}
        else:
            reply = {"readings": [reading(*GAUGES[query["gauge"]], day) for day in days]}
        body = json.dumps(reply).encode()
        self.send_response(200)
        self.send_header("Content-Type", "application/json")
        self.send_header("Content-Length", str(len(body)))
        self.end_headers()
        self.wfile.write(body)

    def log_message(self, *_):
        pass


signal.alarm(600)
server = ThreadingHTTPServer(("127.0.0.1", int(sys.argv[1])), Handler)
print("ready", flush=True)
server.serve_forever()
