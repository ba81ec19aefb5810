#!/usr/bin/env python3
"""Runs the built program, $PROGRAM, against a real HTTP server and on a large track."""
import gzip
import json
import math
import os
import re
import subprocess
import threading
import time
from contextlib import contextmanager
from datetime import datetime, timedelta, timezone
from http.server import BaseHTTPRequestHandler, HTTPServer

SITE = ["--lat", "38.92", "--lon", "-77.07"]


def run(*arguments, exit_code=0):
    done = subprocess.run(
        [os.environ["PROGRAM"], *arguments], capture_output=True, text=True, timeout=300
    )
    assert done.returncode == exit_code, (arguments, done.returncode, done.stderr)
    return done


def write_track(rows):
    with open("track.csv", "w") as file:
        file.write("time,ra_deg,dec_deg\n")
        file.writelines(f"{at.isoformat()},{ra:.6f},{dec:.6f}\n" for at, ra, dec in rows)


def planned_waypoints(*options):
    printed = run("plan", "track.csv", *SITE, *options).stdout
    rows = [line.split(",") for line in printed.splitlines()[1:]]
    return [
        {
            "time_ms": round(datetime.fromisoformat(at.replace("Z", "+00:00")).timestamp() * 1000),
            "azimuth_deg": float(azimuth),
            "altitude_deg": float(altitude),
        }
        for at, azimuth, altitude in rows
    ]


def write_vega(years_ahead=1):
    """The date goes by the real clock, since that decides which batches are late."""
    start = datetime(datetime.now().year + years_ahead, 7, 15, 3, tzinfo=timezone.utc)
    write_track([(start, 279.47, 38.81), (start + timedelta(hours=3), 279.47, 38.81)])


class QuietHandler(BaseHTTPRequestHandler):
    def log_message(self, *_):
        pass


@contextmanager
def serving(controller):
    with HTTPServer(("127.0.0.1", int(os.environ["PORT"])), controller) as server:
        threading.Thread(target=server.serve_forever, daemon=True).start()
        yield
        server.shutdown()


def test_command_line():
    assert "usage" in run("--help").stdout
    assert "no such file or folder" in run("plan", "missing.csv", *SITE, exit_code=2).stderr


def test_streaming():
    arrivals, accepted = [], []

    class Controller(QuietHandler):
        def do_POST(self):
            arrivals.append(time.monotonic())
            body = json.loads(self.rfile.read(int(self.headers["content-length"])))
            if len(arrivals) == 2:
                self.send_response(429)
                self.send_header("Retry-After", "1")
            else:
                accepted.append(body["waypoints"])
                self.send_response(202)
            self.end_headers()

    write_vega()
    limits = ["--batch-size", "3", "--requests", "5", "--per", "1s"]
    with serving(Controller):
        run("send", "track.csv", *SITE, "--mount", os.environ["URL"], *limits)

    assert sum(accepted, []) == planned_waypoints()
    assert len(accepted) > 2 and all(len(batch) <= 3 for batch in accepted)
    assert all(later - earlier >= 0.2 for earlier, later in zip(arrivals, arrivals[1:]))
    assert arrivals[2] - arrivals[1] >= 1


def test_staying():
    """The news comes through a real pipe before the stay, and the exit after it."""
    arrivals = []

    class Controller(QuietHandler):
        def do_POST(self):
            self.rfile.read(int(self.headers["content-length"]))
            arrivals.append(time.monotonic())
            self.send_response(200)
            self.send_header("Retry-After", "2")
            self.end_headers()

    write_vega()
    limits = ["--batch-size", "100", "--requests", "10", "--per", "1s"]
    command = [os.environ["PROGRAM"], "send", "track.csv", *SITE, "--mount", os.environ["URL"]]
    with serving(Controller), subprocess.Popen(
        command + limits, stdout=subprocess.PIPE, stderr=subprocess.STDOUT, text=True
    ) as tool:
        lines = [tool.stdout.readline() for _ in range(5)]
        assert time.monotonic() - arrivals[0] < 2
        assert lines[3:] == [
            "Batch 1 of 1 accepted\n",
            "keyhole: the controller asked for a wait, so staying for 2s\n",
        ]
        assert tool.wait(60) == 0
        assert time.monotonic() - arrivals[0] >= 2 and len(arrivals) == 1


def test_unreadable_wait_and_late_batch():
    """Last year's track, and a 429 whose Transfer-Encoding hides its headers from the client."""
    arrivals = []

    class Controller(QuietHandler):
        protocol_version = "HTTP/1.1"

        def do_POST(self):
            self.rfile.read(int(self.headers["content-length"]))
            arrivals.append(time.monotonic())
            if len(arrivals) == 1:
                self.send_response(429)
                self.send_header("Retry-After", "5")
                self.send_header("Transfer-Encoding", "gzip, chunked")
                self.end_headers()
                body = gzip.compress(b"busy")
                self.wfile.write(b"%x\r\n%s\r\n0\r\n\r\n" % (len(body), body))
            else:
                self.send_response(200)
                self.send_header("Content-Length", "0")
                self.end_headers()
            self.close_connection = True

    write_vega(years_ahead=-1)
    limits = ["--batch-size", "100", "--requests", "10", "--per", "1s"]
    with serving(Controller):
        done = run("send", "track.csv", *SITE, "--mount", os.environ["URL"], *limits)

    assert len(arrivals) == 2 and arrivals[1] - arrivals[0] >= 10
    assert done.stderr.splitlines() == [
        "keyhole: couldn't read the wait in the controller's answer, so counting it as 10s",
        "keyhole: the controller is busy, so waiting 10s",
        "keyhole: batch 1 of 1 was late, so the mount may be off the target",
    ]


def test_tenths():
    """A controller that answers 400 to anything longer than tenths."""
    accepted = []

    class Controller(QuietHandler):
        def do_POST(self):
            body = self.rfile.read(int(self.headers["content-length"])).decode()
            is_too_long = re.search(r"\.\d\d", body)
            if not is_too_long:
                accepted.extend(json.loads(body)["waypoints"])
            self.send_response(400 if is_too_long else 200)
            self.end_headers()

    write_vega()
    limits = ["--batch-size", "3", "--requests", "20", "--per", "1s"]
    command = ["send", "track.csv", *SITE, "--mount", os.environ["URL"], *limits]
    with serving(Controller):
        run(*command, exit_code=3)
        run(*command, "--decimals", "1")

    assert accepted == planned_waypoints("--decimals", "1")


def test_large_track():
    """A day of a satellite-like track, at ten points a second."""
    start, count = datetime(2027, 7, 15, tzinfo=timezone.utc), 864_001
    write_track(
        (start + timedelta(milliseconds=100 * i), i / 150 % 360, 51 * math.sin(i / 8000))
        for i in range(count)
    )
    for options in [], ["--decimals", "1"]:
        times = [waypoint["time_ms"] for waypoint in planned_waypoints(*options)]
        assert times[0] == start.timestamp() * 1000 and times[-1] == times[0] + 86_400_000
        assert times == sorted(set(times)) and len(times) < 2000


def test_long_track_with_limits(*options):
    """A year of a star that goes straight overhead every day, on a slow mount."""
    start = datetime(2027, 7, 15, tzinfo=timezone.utc)
    write_track([(start, 279.47, 38.92), (start + timedelta(days=365), 279.47, 38.92)])
    waypoints = planned_waypoints("--max-az-rate", "2", "--max-alt-rate", "2", *options)
    assert waypoints != planned_waypoints(*options)
    assert waypoints[-1]["time_ms"] - waypoints[0]["time_ms"] == 365 * 86_400_000
    for before, after in zip(waypoints, waypoints[1:]):
        millionths = round(abs(after["azimuth_deg"] - before["azimuth_deg"]) * 1_000_000)
        assert millionths <= 2000 * (after["time_ms"] - before["time_ms"])


test_command_line()
test_streaming()
test_staying()
test_unreadable_wait_and_late_batch()
test_tenths()
test_large_track()
test_long_track_with_limits()
test_long_track_with_limits("--decimals", "1")
