#!/usr/bin/env python3
"""Whatever has filled the built server, it restarts, and each lab can log in, read, delete and leave.

Several labs fill it at once, at the lowest limit that README.md promises this for. Sizes are drawn
from just past a power of two, where a list that has been loaded wastes the most memory.
"""
import random
from concurrent.futures import ThreadPoolExecutor

from built_server import PASSWORD, becomes_true, call, log_in, ready_design, running, send, sign_up
from filling import listed, post_until_full, restarted

NAMES = [f"lab{number}" for number in range(8)]
draw = random.Random(1)


def at_once(work, labs, posters=1):
    """Returns the paths of all the rows that `work` added, by lab."""
    added = {lab: [] for lab in labs}
    with ThreadPoolExecutor(len(labs) * posters) as pool:
        for lab, paths in zip(labs * posters, pool.map(work, labs * posters)):
            added[lab] += paths
    return added


def add_rows(labs, tubes, table, body):
    paths = {lab: f"{ready_design(lab, tubes, 0)}/{table}" for lab in labs}
    return at_once(lambda lab: [f"{paths[lab]}/{row}" for row in post_until_full(lab, paths[lab], body)], labs, 4)


def runs(labs):
    count, length = 2 ** draw.randint(11, 13) + 1, draw.randint(4, 40)
    return add_rows(labs, count, "runs", {"samples": [f"{number:0{length}}" for number in range(count)]})


def batches(labs):
    return add_rows(labs, 8_193, "results", {"wells": [{"well": "A1", "result": "negative"}]})


def designs(labs):
    """Each tube has a pool to itself. The last ones may have to wait for room."""
    def keep_asking(lab):
        paths = []
        needs = {"tubes": 8_193, "max_positives": 0, "max_pool_size": 1}
        while (reply := send("POST", "/designs", lab, needs))[0] == 202:
            paths.append(f"/designs/{reply[1]['id']}")
            becomes_true(2, lambda: call("GET", paths[-1], lab)["status"] != "waiting")
        assert reply[0] == 507, reply
        return paths

    return at_once(keep_asking, labs)


def check(fill, data):
    settings = {"STET_MEMORY": "256M", "SEARCH_EFFORT": "0", "DATA": data}
    with running(**settings):
        labs = [sign_up(name) for name in NAMES]
        added = fill(labs)
        for name in NAMES:
            log_in(name)

    with restarted(settings, seconds=1):
        sessions = [log_in(name) for name in NAMES]
        for lab, paths in zip(sessions, added.values()):
            for path in paths[:1] + paths[-1:]:
                call("GET", path, lab)
            if paths and fill is not designs:
                table = paths[0].rpartition("/")[0]
                assert {f"{table}/{row}" for row in listed(lab, table)} == set(paths)

        for lab, paths in zip(sessions, added.values()):
            for path in paths[:1]:
                call("DELETE", path, lab)
            call("DELETE", "/me", lab, {"password": PASSWORD})

        # That makes room for somebody else.
        assert becomes_true(10, lambda: send("POST", "/join", body={"name": "newlab", "password": PASSWORD})[0] < 300)
        lab = log_in("newlab")
        needs = {"tubes": 9, "max_positives": 1, "max_pool_size": 3}
        assert becomes_true(10, lambda: send("POST", "/designs", lab, needs)[0] == 202), fill.__name__


if __name__ == "__main__":
    for number, fill in enumerate([runs, runs, runs, batches, designs]):
        check(fill, f"data-{number}")
