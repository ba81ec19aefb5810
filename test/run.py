#!/usr/bin/env python3
"""Runs the built program, $PROGRAM, against a real HTTP server and on a large track."""
import gzip
import json
import math
import os
import re
import subprocess
import threading
import time
from contextlib import contextmanager
from dataclasses import dataclass, field
from datetime import datetime, timedelta, timezone
from http.server import BaseHTTPRequestHandler, HTTPServer

SITE = ["--lat", "38.92", "--lon", "-77.07"]


def run(*arguments, exit_code=0):
    done = subprocess.run(
        [os.environ["PROGRAM"], *arguments], capture_output=True, text=True, timeout=300
    )
    assert done.returncode == exit_code, (arguments, done.returncode, done.stderr)
    return done


def write_track(rows):
    with open("track.csv", "w") as file:
        file.write("time,ra_deg,dec_deg\n")
        file.writelines(f"{at.isoformat()},{ra:.6f},{dec:.6f}\n" for at, ra, dec in rows)


def planned_waypoints(*options):
    printed = run("plan", "track.csv", *SITE, *options).stdout
    rows = [line.split(",") for line in printed.splitlines()[1:]]
    return [
        {
            "time_ms": round(datetime.fromisoformat(at.replace("Z", "+00:00")).timestamp() * 1000),
            "azimuth_deg": float(azimuth),
            "altitude_deg": float(altitude),
        }
        for at, azimuth, altitude in rows
    ]


def write_vega(years_ahead=1):
    """The date goes by the real clock, since that decides which batches are late."""
    start = datetime(datetime.now().year + years_ahead, 7, 15, 3, tzinfo=timezone.utc)
    write_track([(start, 279.47, 38.81), (start + timedelta(hours=3), 279.47, 38.81)])


def send_arguments(batch_size, requests_a_second):
    limits = ["--batch-size", str(batch_size), "--requests", str(requests_a_second), "--per", "1s"]
    return ["send", "track.csv", *SITE, "--mount", os.environ["URL"], *limits]


@dataclass
class Answer:
    status: int
    headers: dict = field(default_factory=dict)
    body: bytes = b""
    version: str = "HTTP/1.0"


@dataclass
class Request:
    arrived_at: float
    body: str
    answer: Answer


@contextmanager
def serving(answer_to):
    """Runs a controller that answers by `answer_to(position, body)`, and yields its requests."""
    requests = []

    class Controller(BaseHTTPRequestHandler):
        def do_POST(self):
            body = self.rfile.read(int(self.headers["content-length"])).decode()
            answer = answer_to(len(requests), body)
            requests.append(Request(time.monotonic(), body, answer))

            self.protocol_version = answer.version
            self.send_response(answer.status)
            for name, value in answer.headers.items():
                self.send_header(name, value)
            self.end_headers()
            self.wfile.write(answer.body)

        def log_message(self, *_):
            pass

    with HTTPServer(("127.0.0.1", int(os.environ["PORT"])), Controller) as server:
        threading.Thread(target=server.serve_forever, daemon=True).start()
        yield requests
        server.shutdown()


def accepted_batches(requests):
    return [json.loads(sent.body)["waypoints"] for sent in requests if sent.answer.status < 300]


def gaps(requests):
    return [later.arrived_at - earlier.arrived_at for earlier, later in zip(requests, requests[1:])]


def test_command_line():
    assert "usage" in run("--help").stdout
    assert "no such file or folder" in run("plan", "missing.csv", *SITE, exit_code=2).stderr


def test_streaming():
    write_vega()
    busy = Answer(429, {"Retry-After": "1"})
    with serving(lambda position, _: busy if position == 1 else Answer(202)) as requests:
        run(*send_arguments(batch_size=3, requests_a_second=5))

    batches = accepted_batches(requests)
    assert sum(batches, []) == planned_waypoints()
    assert len(batches) > 2 and all(len(batch) <= 3 for batch in batches)
    assert min(gaps(requests)) >= 0.2 and gaps(requests)[1] >= 1


def test_staying():
    """The news comes through a real pipe before the stay, and the exit after it."""
    write_vega()
    command = [os.environ["PROGRAM"], *send_arguments(batch_size=100, requests_a_second=10)]
    with serving(lambda *_: Answer(200, {"Retry-After": "2"})) as requests, subprocess.Popen(
        command, stdout=subprocess.PIPE, stderr=subprocess.STDOUT, text=True
    ) as tool:
        lines = [tool.stdout.readline() for _ in range(5)]
        assert time.monotonic() - requests[0].arrived_at < 2
        assert lines[3:] == [
            "Batch 1 of 1 accepted\n",
            "keyhole: the controller asked for a wait, so staying for 2s\n",
        ]
        assert tool.wait(60) == 0
        assert time.monotonic() - requests[0].arrived_at >= 2 and len(requests) == 1


def test_unreadable_wait_and_late_batch():
    """Last year's track, and a 429 whose Transfer-Encoding hides its headers from the client."""
    write_vega(years_ahead=-1)
    zipped = gzip.compress(b"busy")
    script = [
        Answer(
            429,
            {"Retry-After": "5", "Transfer-Encoding": "gzip, chunked"},
            b"%x\r\n%s\r\n0\r\n\r\n" % (len(zipped), zipped),
            version="HTTP/1.1",
        ),
        Answer(200, {"Content-Length": "0"}, version="HTTP/1.1"),
    ]
    with serving(lambda position, _: script[position]) as requests:
        done = run(*send_arguments(batch_size=100, requests_a_second=10))

    assert len(requests) == 2 and gaps(requests)[0] >= 10
    assert done.stderr.splitlines() == [
        "keyhole: couldn't read the wait in the controller's answer, so counting it as 10s",
        "keyhole: the controller is busy, so waiting 10s",
        "keyhole: batch 1 of 1 was late, so the mount may be off the target",
    ]


def test_tenths():
    """A controller that answers 400 to anything longer than tenths."""
    write_vega()
    arguments = send_arguments(batch_size=3, requests_a_second=20)
    with serving(lambda _, body: Answer(400 if re.search(r"\.\d\d", body) else 200)) as requests:
        run(*arguments, exit_code=3)
        run(*arguments, "--decimals", "1")

    assert sum(accepted_batches(requests), []) == planned_waypoints("--decimals", "1")


def test_large_track():
    """A day of a satellite-like track, at ten points a second."""
    start, count = datetime(2027, 7, 15, tzinfo=timezone.utc), 864_001
    write_track(
        (start + timedelta(milliseconds=100 * i), i / 150 % 360, 51 * math.sin(i / 8000))
        for i in range(count)
    )
    for options in [], ["--decimals", "1"]:
        times = [waypoint["time_ms"] for waypoint in planned_waypoints(*options)]
        assert times[0] == start.timestamp() * 1000 and times[-1] == times[0] + 86_400_000
        assert times == sorted(set(times)) and len(times) < 2000


def test_long_track_with_limits(*options):
    """A year of a star that goes straight overhead every day, on a slow mount."""
    start = datetime(2027, 7, 15, tzinfo=timezone.utc)
    write_track([(start, 279.47, 38.92), (start + timedelta(days=365), 279.47, 38.92)])
    waypoints = planned_waypoints("--max-az-rate", "2", "--max-alt-rate", "2", *options)
    assert waypoints != planned_waypoints(*options)
    assert waypoints[-1]["time_ms"] - waypoints[0]["time_ms"] == 365 * 86_400_000
    for before, after in zip(waypoints, waypoints[1:]):
        millionths = round(abs(after["azimuth_deg"] - before["azimuth_deg"]) * 1_000_000)
        assert millionths <= 2000 * (after["time_ms"] - before["time_ms"])


test_command_line()
test_streaming()
test_staying()
test_unreadable_wait_and_late_batch()
test_tenths()
test_large_track()
test_long_track_with_limits()
test_long_track_with_limits("--decimals", "1")
