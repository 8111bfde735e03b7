#!/usr/bin/env python3
"""Fills the built server's memory with one lab's runs, which that lab then deletes."""
from concurrent.futures import ThreadPoolExecutor

from built_server import (
    PASSWORD, STOPPED, becomes_true, longest_barcodes, ready_design, running, send, sign_up,
)

BARCODES = longest_barcodes(10_000)

# With no positives expected, all the tubes are in one well.
RESULTS = {"wells": [{"well": "A1", "result": "negative"}]}


def post_until_refused(lab, path, body):
    def keep_posting(_):
        while (status := send("POST", path, lab, body)[0]) == 201:
            pass
        return status

    with ThreadPoolExecutor(2) as posters:
        assert all(status in STOPPED for status in posters.map(keep_posting, range(2)))


def delete_runs(lab, design):
    while True:
        status, page = send("GET", f"{design}/runs", lab)
        if status != 200 or not page["runs"]:
            return status == 200
        if any(send("DELETE", f"{design}/runs/{run['id']}", lab)[0] != 204 for run in page["runs"]):
            return False


def delete_design(lab, design):
    return send("DELETE", design, lab)[0] == 204


def leave(lab, _):
    return send("DELETE", "/me", lab, {"password": PASSWORD})[0] == 204


# The runs are the largest, or else small enough that there are hundreds.
for make_room, count in [(delete_runs, 10_000), (delete_design, 10_000), (delete_design, 1_000), (leave, 10_000)]:
    with running(STET_MEMORY="80M", SEARCH_EFFORT="0"):
        ann, bo = sign_up("ann"), sign_up("bo")
        anns, bos = ready_design(ann, 10_000, 0), ready_design(bo, 10_000, 0)
        post_until_refused(ann, f"{anns}/runs", {"samples": BARCODES[:count]})

        # Bo's results take what room is left.
        post_until_refused(bo, f"{bos}/results", RESULTS)
        assert becomes_true(10, lambda: make_room(ann, anns)), f"{make_room.__name__} is refused"

        # These take 10 MB, so they fit only if Ann's runs are gone.
        for _ in range(1_000):
            assert becomes_true(10, lambda: send("POST", f"{bos}/results", bo, RESULTS)[0] == 201), (
                f"there's no room after {make_room.__name__}"
            )
