#!/usr/bin/env python3
"""Fills the built server with runs and with labs, which then each use all 20 of their sessions.

It takes a few minutes. Run it in an empty folder, with PROGRAM, PORT and URL set as for test/.
"""
import http.client
import itertools
import json
import os
import pathlib
import sys
from concurrent.futures import ThreadPoolExecutor

sys.path.append(str(pathlib.Path(__file__).resolve().parent.parent / "test"))
from built_server import PASSWORD, call, log_in, ready_design, running, sign_up
from filling import post_until_full, restarted


def status_of(path, number):
    """An address may sign up only 600 labs at once, so they come from several."""
    source = (f"127.0.0.{2 + number % 100}", 0)
    connection = http.client.HTTPConnection("127.0.0.1", os.environ["PORT"], source_address=source)
    body = json.dumps({"name": f"lab{number}", "password": PASSWORD})
    connection.request("POST", path, body, {"content-type": "application/json"})
    return connection.getresponse().status


settings = {"STET_MEMORY": "256M", "DATA": "data"}
with running(**settings):
    ann = sign_up("ann")
    design = ready_design(ann, 8_193, 0)
    post_until_full(ann, f"{design}/runs", {"samples": [f"{number}" for number in range(8_193)]})
    count = next(number for number in itertools.count() if status_of("/join", number) != 200)
    assert count + 1 == 8 * 256 and status_of("/join", count) == 507
    with ThreadPoolExecutor(4) as pool:
        assert set(pool.map(lambda number: status_of("/login", number), list(range(count)) * 20)) == {200}

with restarted(settings, seconds=10):
    assert status_of("/login", 0) == 200
    call("DELETE", design, log_in("ann"))
