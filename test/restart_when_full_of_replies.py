#!/usr/bin/env python3
"""A server that the replies kept for repeats have filled restarts, and labs can log in, read, delete and leave."""
import uuid

from built_server import call, send
from filling import add_rows, at_once, check_restart_after


def runs_and_then_kept_replies(labs):
    """The reply to a write that has an idempotency key is kept for a day, even if its row is deleted."""
    added = add_rows(labs, 8_193, "runs", {"samples": [f"{number}" for number in range(8_193)]})
    for _ in range(2):
        lab = max(labs, key=lambda lab: len(added[lab]))
        call("DELETE", added[lab].pop(), lab)

    def ask_and_delete(lab):
        needs = {"name": "\x01" * 200, "tubes": 1, "max_positives": 0, "max_pool_size": 1}
        while (reply := send("POST", "/designs", lab, needs, {"idempotency-key": str(uuid.uuid4())}))[0] == 202:
            call("DELETE", f"/designs/{reply[1]['id']}", lab)
        assert reply[0] == 507, reply
        return []

    at_once(ask_and_delete, labs)
    return added


check_restart_after(runs_and_then_kept_replies, "data")
