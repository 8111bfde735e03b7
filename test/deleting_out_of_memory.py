#!/usr/bin/env python3
"""A lab uses up all of the built server's memory, and can still delete its rows to make room.

These limits are under 256M, so the memory runs out before the server refuses new data itself.
"""
from concurrent.futures import ThreadPoolExecutor

from built_server import PASSWORD, STOPPED, becomes_true, longest_barcodes, ready_design, running, send, sign_up
from filling import ONE_NEGATIVE_WELL


def post_until_stopped(lab, path, body, posters):
    def keep_posting(_):
        while (status := send("POST", path, lab, body)[0]) == 201:
            pass
        return status

    with ThreadPoolExecutor(posters) as pool:
        assert all(status in STOPPED for status in pool.map(keep_posting, range(posters)))


def delete_runs(lab, design):
    while True:
        status, page = send("GET", f"{design}/runs", lab)
        if status != 200 or not page["runs"]:
            return status == 200
        if any(send("DELETE", f"{design}/runs/{run['id']}", lab)[0] != 204 for run in page["runs"]):
            return False


def delete_design(lab, design):
    return send("DELETE", design, lab)[0] == 204


def leave(lab, _):
    return send("DELETE", "/me", lab, {"password": PASSWORD})[0] == 204


def check_room_is_made(make_room, ann, anns_design, bo, bos_design):
    assert becomes_true(10, lambda: make_room(ann, anns_design)), f"{make_room.__name__} is refused"

    # These take 10 MB, so they fit only if Ann's rows are gone.
    for _ in range(1_000):
        assert becomes_true(10, lambda: send("POST", f"{bos_design}/results", bo, ONE_NEGATIVE_WELL)[0] == 201), (
            f"there's no room after {make_room.__name__}"
        )


# Ann's batches fill the memory.
for make_room in [delete_design, leave]:
    with running(STET_MEMORY="48M", SEARCH_EFFORT="0"):
        ann, bo = sign_up("ann"), sign_up("bo")
        anns, bos = ready_design(ann, 4_000, 0), ready_design(bo, 10_000, 0)
        post_until_stopped(ann, f"{anns}/results", ONE_NEGATIVE_WELL, posters=4)
        check_room_is_made(make_room, ann, anns, bo, bos)

# Her runs fill it, and Bo's batches take what's left. The runs are the largest, or else small
# enough that there are hundreds.
for make_room, count in [(delete_runs, 10_000), (delete_design, 10_000), (delete_design, 1_000), (leave, 10_000)]:
    with running(STET_MEMORY="80M", SEARCH_EFFORT="0"):
        ann, bo = sign_up("ann"), sign_up("bo")
        anns, bos = ready_design(ann, 10_000, 0), ready_design(bo, 10_000, 0)
        post_until_stopped(ann, f"{anns}/runs", {"samples": longest_barcodes(count)}, posters=2)
        post_until_stopped(bo, f"{bos}/results", ONE_NEGATIVE_WELL, posters=2)
        check_room_is_made(make_room, ann, anns, bo, bos)

# The largest design takes more memory than a full server lets a request have.
with running(STET_MEMORY="64M", SEARCH_EFFORT="0"):
    ann = sign_up("ann")
    largest = ready_design(ann, 10_000, 98)
    post_until_stopped(ann, f"{ready_design(ann, 10_000, 0)}/results", ONE_NEGATIVE_WELL, posters=4)
    assert becomes_true(10, lambda: delete_design(ann, largest)), "the largest design is kept"
