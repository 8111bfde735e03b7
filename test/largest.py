#!/usr/bin/env python3
"""Runs the largest designs through the built server, from the request to the report.

It's run in an empty folder, with the program's path in PROGRAM and its address in URL.
"""
import csv
import json
import os
import random
import subprocess
import time
import urllib.request

TUBES = 10_000
PASSWORD = "a long password"


def start():
    server = subprocess.Popen([os.environ["PROGRAM"]], stdout=subprocess.PIPE)
    assert server.stdout.readline(), "the server didn't start"
    return server


def call(path, token=None, body=None):
    request = urllib.request.Request(os.environ["URL"].rstrip("/") + path)
    if token:
        request.add_header("authorization", f"Bearer {token}")
    if body is not None:
        request.add_header("content-type", "application/json")
        request.data = json.dumps(body, indent=2).encode()
    with urllib.request.urlopen(request, timeout=60) as reply:
        text = reply.read().decode()
        return json.loads(text) if "json" in reply.headers["content-type"] else text


def ask(lab, tubes, max_positives, max_pool_size):
    needs = {"tubes": tubes, "max_positives": max_positives, "max_pool_size": max_pool_size}
    return "/designs/" + call("/designs", lab, needs)["id"]


def wait_for(lab, path):
    deadline = time.monotonic() + 300
    while (design := call(path, lab))["status"] == "waiting":
        assert time.monotonic() < deadline, "the search never finished"
        time.sleep(0.05)
    assert design["status"] == "ready", design
    return design


def screen(lab, key, path):
    """Pipettes from the sheets, and checks that as many positives as allowed are found."""
    design = wait_for(lab, path)
    pools = {}
    for plate in range(1, design["plate_count"] + 1):
        for row in csv.DictReader(call(f"{path}/plates/{plate}/sheet.csv", lab).splitlines()):
            pools.setdefault((plate, row["well"]), set()).add(int(row["tube"]))

    tubes = range(1, design["tubes"] + 1)
    assert len(pools) == design["pool_count"]
    assert set().union(*pools.values()) == set(tubes)
    assert max(map(len, pools.values())) <= design["max_pool_size"]

    infected = set(random.Random(1).sample(tubes, design["max_positives"]))
    wells = [
        {"plate": plate, "well": well, "result": "positive" if pool & infected else "negative"}
        for (plate, well), pool in pools.items()
    ]
    report = call(f"{path}/results", key, {"wells": wells})
    assert report["positive"] == sorted(infected) and report["retest"] == []
    assert report["negative"] == [tube for tube in tubes if tube not in infected]
    return report


server = start()
try:
    ann, bo = (call("/join", body={"name": name, "password": PASSWORD})["token"] for name in ["ann", "bo"])
    key = call("/keys", ann, {"label": "reader", "password": PASSWORD})["key"]

    # These have the longest search, the largest pools, the most transfers and the most wells.
    paths = [ask(ann, TUBES, max_positives, TUBES) for max_positives in [2, 1, 98, TUBES]]

    # Another lab is served while those are searched for, and a crash loses none of them.
    assert wait_for(bo, ask(bo, 96, 2, 8))["pool_count"] == 36
    assert call(paths[-1], ann)["status"] == "waiting"
    server.kill()
    server.wait()
    server = start()
    reports = [screen(ann, key, path) for path in paths]

    # A shutdown in the middle of a search leaves it waiting, and keeps the reports.
    interrupted = ask(ann, TUBES, 2, TUBES)
    time.sleep(0.5)
    server.terminate()
    assert server.wait(timeout=30) == 0
    server = start()
    assert call(interrupted, ann)["status"] == "waiting"
    for path, report in zip(paths, reports):
        assert call(f"{path}/results/{report['id']}", ann) == report
finally:
    server.kill()
    server.wait()
