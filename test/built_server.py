"""Helpers for the scripts that run the built server.

A script is run in an empty folder, with the program's path in PROGRAM and its address in URL.
"""
import contextlib
import csv
import json
import os
import subprocess
import tempfile
import time
import urllib.error
import urllib.request

PASSWORD = "a long password"

# What a server that's short of memory may answer to any request.
STOPPED = (500, 503, 507)


@contextlib.contextmanager
def running(**settings):
    """Starts a server with no data unless DATA is set, and gives its process."""
    with tempfile.TemporaryDirectory(dir=".") as data:
        env = os.environ | {"DATA": data} | settings
        server = subprocess.Popen([os.environ["PROGRAM"]], stdout=subprocess.PIPE, env=env)
        try:
            assert server.stdout.readline(), "the server didn't start"
            yield server
        finally:
            server.kill()
            server.wait()


def send(method, path, token=None, body=None, headers={}):
    """Returns the reply's status and its JSON. A connection that was stopped counts as 503."""
    request = urllib.request.Request(os.environ["URL"].rstrip("/") + path, None, headers, method=method)
    if token:
        request.add_header("authorization", f"Bearer {token}")
    if body is not None:
        request.add_header("content-type", "application/json")
        request.data = json.dumps(body).encode()
    try:
        with urllib.request.urlopen(request, timeout=60) as reply:
            return reply.status, json.loads(reply.read() or "null")
    except urllib.error.HTTPError as refusal:
        return refusal.code, json.loads(refusal.read())
    except ConnectionResetError:
        return 503, None


def call(*request, **options):
    status, reply = send(*request, **options)
    assert status < 300, (status, reply)
    return reply


def download(path, token):
    """Returns the rows of a CSV file."""
    request = urllib.request.Request(os.environ["URL"].rstrip("/") + path, None, {"authorization": f"Bearer {token}"})
    with urllib.request.urlopen(request, timeout=60) as reply:
        return list(csv.DictReader(reply.read().decode().splitlines()))


def longest_barcodes(count):
    return [f"S{number:039}" for number in range(count)]


def becomes_true(seconds, test):
    deadline = time.monotonic() + seconds
    while not test():
        if time.monotonic() > deadline:
            return False
        time.sleep(0.05)
    return True


def sign_up(name):
    return call("POST", "/join", body={"name": name, "password": PASSWORD})["token"]


def ask(lab, tubes, max_positives, max_pool_size=None):
    needs = {"tubes": tubes, "max_positives": max_positives, "max_pool_size": max_pool_size or tubes}
    return "/designs/" + call("POST", "/designs", lab, needs)["id"]


def ready_design(lab, tubes, max_positives, max_pool_size=None):
    path = ask(lab, tubes, max_positives, max_pool_size)
    assert becomes_true(20, lambda: call("GET", path, lab)["status"] == "ready"), "no design came"
    return path
