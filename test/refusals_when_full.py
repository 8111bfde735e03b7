#!/usr/bin/env python3
"""Checks which requests the built server refuses once runs have filled it, and which it still takes."""
from built_server import PASSWORD, call, longest_barcodes, ready_design, running, send, sign_up
from filling import post_until_full

# A full server finishes the runs that have results, and takes more as soon as there's room.
with running(STET_MEMORY="256M", SEARCH_EFFORT="0"):
    ann = sign_up("ann")
    design = ready_design(ann, 10_000, 0)
    runs, largest = f"{design}/runs", {"samples": longest_barcodes(10_000)}
    start_once = lambda: send("POST", runs, ann, {"samples": ["S1"]}, {"idempotency-key": "k"})[0]
    a1 = lambda result: {"wells": [{"well": "A1", "result": result}]}
    assert start_once() == 201
    run = f"{runs}/" + call("POST", runs, ann, {"samples": ["S1", "S2"]})["id"]
    call("POST", f"{run}/results", ann, a1("inconclusive"))
    ids = post_until_full(ann, runs, largest)

    status, refusal = send("POST", f"{runs}/{ids[0]}/results", ann, a1("negative"))
    assert (status, refusal["error"]) == (507, "memory")
    assert call("GET", f"{runs}/{ids[0]}", ann)["status"] == "awaiting_results"
    assert send("POST", runs, ann, {"samples": []})[0] == 400 and start_once() == 201
    call("POST", f"{run}/retests", ann, {"samples": [{"sample": "S1", "result": "negative"}]})
    assert call("POST", f"{run}/rereads", ann, a1("negative"))["status"] == "complete"

    call("DELETE", f"{runs}/{ids[0]}", ann)
    assert len(post_until_full(ann, runs, largest)) == 1

    # It refuses every kind of row, however small, but a lab can still see to its keys and log out.
    small_design = {"tubes": 9, "max_positives": 1, "max_pool_size": 3}
    for path, body in [(runs, largest), ("/designs", small_design), (f"{design}/results", a1("negative"))]:
        status, refusal = send("POST", path, ann, body)
        assert (status, refusal["error"]) == (507, "memory"), path
    status, key = send("POST", "/keys", ann, {"label": "reader", "password": PASSWORD})
    assert status == 201 and send("DELETE", f"/keys/{key['id']}", ann)[0] == 204
    assert send("POST", "/logout", ann)[0] == 204
