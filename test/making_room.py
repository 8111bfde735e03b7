#!/usr/bin/env python3
"""Fills the built server's memory with one lab's results, which that lab then deletes."""
from concurrent.futures import ThreadPoolExecutor

from built_server import PASSWORD, STOPPED, becomes_true, ready_design, running, send, sign_up

# With no positives expected, all the tubes are in one well.
RESULTS = {"wells": [{"well": "A1", "result": "negative"}]}


def fill_memory(lab, design):
    def post_until_refused(_):
        while (status := send("POST", f"{design}/results", lab, RESULTS)[0]) == 201:
            pass
        return status

    with ThreadPoolExecutor(4) as posters:
        assert all(status in STOPPED for status in posters.map(post_until_refused, range(4)))


def delete_design(lab, design):
    return send("DELETE", design, lab)[0] == 204


def leave(lab, _):
    return send("DELETE", "/me", lab, {"password": PASSWORD})[0] == 204


for make_room in [delete_design, leave]:
    with running(STET_MEMORY="48M", SEARCH_EFFORT="0"):
        ann, bo = sign_up("ann"), sign_up("bo")
        anns, bos = ready_design(ann, 4_000, 0), ready_design(bo, 10_000, 0)
        fill_memory(ann, anns)
        assert becomes_true(10, lambda: make_room(ann, anns)), f"{make_room.__name__} is refused"

        # These take 10 MB, so they fit only if Ann's are gone.
        for _ in range(1_000):
            assert becomes_true(10, lambda: send("POST", f"{bos}/results", bo, RESULTS)[0] == 201), (
                f"there's no room after {make_room.__name__}"
            )

# The largest design takes more memory than a full server lets a request have.
with running(STET_MEMORY="64M", SEARCH_EFFORT="0"):
    ann = sign_up("ann")
    largest = ready_design(ann, 10_000, 98)
    fill_memory(ann, ready_design(ann, 10_000, 0))
    assert becomes_true(10, lambda: delete_design(ann, largest)), "the largest design is kept"
