#!/usr/bin/env python3
"""Runs the largest designs through the built server, from the request to the report."""
import random
import time

from built_server import PASSWORD, ask, call, download, running, sign_up, status_after

TUBES = 10_000


def wait_for(lab, path):
    assert status_after(300, lab, path) == "ready"
    return call("GET", path, lab)


def screen(lab, key, path):
    """Pipettes from the sheets, and checks that as many positives as allowed are found."""
    design = wait_for(lab, path)
    pools = {}
    for plate in range(1, design["plate_count"] + 1):
        for row in download(f"{path}/plates/{plate}/sheet.csv", lab):
            pools.setdefault((plate, row["well"]), set()).add(int(row["tube"]))

    tubes = range(1, design["tubes"] + 1)
    assert len(pools) == design["pool_count"]
    assert set().union(*pools.values()) == set(tubes)
    assert max(map(len, pools.values())) <= design["max_pool_size"]

    infected = set(random.Random(1).sample(tubes, design["max_positives"]))
    wells = [
        {"plate": plate, "well": well, "result": "positive" if pool & infected else "negative"}
        for (plate, well), pool in pools.items()
    ]
    report = call("POST", f"{path}/results", key, {"wells": wells}, indent=2)  # Indented JSON has to fit too.
    assert report["positive"] == sorted(infected) and report["retest"] == []
    assert report["negative"] == [tube for tube in tubes if tube not in infected]
    return report


with running(DATA="data"):
    ann, bo = sign_up("ann"), sign_up("bo")
    key = call("POST", "/keys", ann, {"label": "reader", "password": PASSWORD})["key"]

    # These have the longest search, the largest pools, the most transfers and the most wells.
    paths = [ask(ann, TUBES, max_positives) for max_positives in [2, 1, 98, TUBES]]

    # Another lab is served while those are searched for.
    assert wait_for(bo, ask(bo, 96, 2, 8))["pool_count"] == 36
    assert call("GET", paths[-1], ann)["status"] == "waiting"

# That server was killed, which loses none of them.
with running(DATA="data") as server:
    reports = [screen(ann, key, path) for path in paths]
    interrupted = ask(ann, TUBES, 2)
    time.sleep(0.5)
    server.terminate()
    assert server.wait(timeout=30) == 0

# A shutdown in the middle of a search leaves it waiting, and keeps the reports.
with running(DATA="data"):
    assert call("GET", interrupted, ann)["status"] == "waiting"
    for path, report in zip(paths, reports):
        assert call("GET", f"{path}/results/{report['id']}", ann) == report
