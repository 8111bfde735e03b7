#!/usr/bin/env python3
"""Deletes designs in the middle of their searches, which take no time in a scene."""
import time

from built_server import ask, call, ready_design, running, sign_up


def start_long_search(lab):
    """With the most effort, this one would take many minutes."""
    path = ask(lab, 10_000, 3)
    time.sleep(0.3)
    return path


# Ann never has more than one design, so there's always a worker for Bo.
with running(SEARCH_EFFORT="1000000"):
    ann, bo = sign_up("ann"), sign_up("bo")
    call("DELETE", start_long_search(ann), ann)
    start_long_search(ann)
    ready_design(bo, 9, 1)
