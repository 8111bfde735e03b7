#!/usr/bin/env python3
"""Runs searches on the built server until its memory is full, which a scene can't do.

It's run in an empty folder, with the program's path in PROGRAM and its address in URL.
"""
import contextlib
import json
import os
import subprocess
import time
import urllib.error
import urllib.request
import uuid


@contextlib.contextmanager
def lab_on_server(megabytes):
    """Starts a server with no data, and gives a lab's token."""
    limits = {"STET_MEMORY": f"{megabytes}M", "DATA": f"data-{megabytes}", "SEARCH_EFFORT": "0"}
    server = subprocess.Popen([os.environ["PROGRAM"]], stdout=subprocess.PIPE, env=os.environ | limits)
    try:
        assert server.stdout.readline(), "the server didn't start"
        yield call("POST", "/join", body={"name": "ann", "password": "a long password"})["token"]
    finally:
        server.kill()
        server.wait()


def call(method, path, token=None, body=None):
    """At its memory limit the server may stop any request or connection, so this tries again."""
    request = urllib.request.Request(os.environ["URL"].rstrip("/") + path, method=method)
    if token:
        request.add_header("authorization", f"Bearer {token}")
        request.add_header("idempotency-key", str(uuid.uuid4()))
    if body is not None:
        request.add_header("content-type", "application/json")
        request.data = json.dumps(body).encode()
    deadline = time.monotonic() + 30
    while True:
        try:
            with urllib.request.urlopen(request, timeout=60) as reply:
                return json.loads(reply.read() or "null")
        except (urllib.error.HTTPError, ConnectionResetError) as failure:
            was_stopped = isinstance(failure, ConnectionResetError) or failure.code in (500, 503, 507)
            if not was_stopped or time.monotonic() > deadline:
                raise
            time.sleep(0.1)


def ask(lab, tubes, max_positives):
    needs = {"tubes": tubes, "max_positives": max_positives, "max_pool_size": tubes}
    return "/designs/" + call("POST", "/designs", lab, needs)["id"]


def status_after(seconds, lab, path):
    deadline = time.monotonic() + seconds
    while (status := call("GET", path, lab)["status"]) == "waiting" and time.monotonic() < deadline:
        time.sleep(0.02)
    return status


# A search that needs more memory than there is fails, and the lab's next one runs.
with lab_on_server(20) as lab:
    assert status_after(60, lab, ask(lab, 10_000, 98)) == "failed"
    assert status_after(60, lab, ask(lab, 9, 1)) == "ready"

# Designs pile up until there's no room to find or save another. Some may fail, but whenever the lab
# makes room, its searches have to go on.
for megabytes in [22, 26, 30]:
    with lab_on_server(megabytes) as lab:
        kept, was_full = [], False
        for _ in range(40):
            path = ask(lab, 10_000, 10)
            if status_after(2, lab, path) != "ready":
                was_full = True
                while kept:
                    call("DELETE", kept.pop(), lab)
                assert status_after(30, lab, path) != "waiting", "a search was forgotten"
            kept.append(path)

        assert was_full, "the memory never filled, so ask for more designs"
        for path in kept:
            call("DELETE", path, lab)
        assert status_after(30, lab, ask(lab, 9, 1)) == "ready"
