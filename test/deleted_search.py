#!/usr/bin/env python3
"""Deletes designs in the middle of their searches, which take no time in a scene."""
import itertools
import time

from built_server import PASSWORD, ask, call, ready_design, running, sign_up


def start_long_search(lab):
    """With the most effort, this one would take many minutes."""
    path = ask(lab, 10_000, 3)
    time.sleep(0.3)
    return path


def delete_design(lab):
    call("DELETE", start_long_search(lab), lab)


def delete_backlog(lab):
    for path in [start_long_search(lab) for _ in range(2)]:
        call("DELETE", path, lab)


def leave(lab):
    start_long_search(lab)
    call("DELETE", "/me", lab, {"password": PASSWORD})


# Ann never has more than one design, so there's always a worker for Bo.
with running(SEARCH_EFFORT="1000000"):
    ann, bo = sign_up("ann"), sign_up("bo")
    delete_design(ann)
    start_long_search(ann)
    ready_design(bo, 9, 1)

    # Ann's search keeps one worker. However other searches are given up, the second is soon free.
    ways = itertools.product([delete_design, delete_backlog, leave], repeat=2)
    for number, pair in enumerate(ways):
        for at, give_up in enumerate(pair):
            give_up(sign_up(f"lab{number}x{at}"))
        ready_design(bo, 9, 1)

    # By now Ann's plan has been handed to the queue again, which mustn't start a second search.
    time.sleep(5)
    ready_design(bo, 9, 1)
