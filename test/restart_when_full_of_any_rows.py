#!/usr/bin/env python3
"""Whatever has filled the built server, it restarts, and each lab can log in, read, delete and leave.

Several labs fill it at once, at the lowest limit that README.md promises this for. Sizes are drawn
from just past a power of two, where a list that has been loaded wastes the most memory.
"""
import random

from built_server import becomes_true, call, send
from filling import ONE_NEGATIVE_WELL, add_rows, at_once, check_restart_after

draw = random.Random(1)


def runs(labs):
    count, length = 2 ** draw.randint(11, 13) + 1, draw.randint(4, 40)
    return add_rows(labs, count, "runs", {"samples": [f"{number:0{length}}" for number in range(count)]})


def batches(labs):
    return add_rows(labs, 8_193, "results", ONE_NEGATIVE_WELL)


def designs(labs):
    """Each tube has a pool to itself. The last ones may have to wait for room."""
    def keep_asking(lab):
        paths = []
        needs = {"tubes": 8_193, "max_positives": 0, "max_pool_size": 1}
        while (reply := send("POST", "/designs", lab, needs))[0] == 202:
            paths.append(f"/designs/{reply[1]['id']}")
            becomes_true(2, lambda: call("GET", paths[-1], lab)["status"] != "waiting")
        assert reply[0] == 507, reply
        return paths

    return at_once(keep_asking, labs)


for number, fill in enumerate([runs, runs, runs, batches, designs]):
    check_restart_after(fill, f"data-{number}", has_pages=fill is not designs)
