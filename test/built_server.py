"""Helpers for the scripts that run the built server.

A script is run in an empty folder, with the program's path in PROGRAM and its address in URL.
"""
import contextlib
import csv
import json
import os
import pathlib
import subprocess
import tarfile
import tempfile
import time
import urllib.error
import urllib.request
import uuid

PASSWORD = "a long password"

# What a server that's short of memory may answer to any request.
STOPPED = (500, 503, 507)


@contextlib.contextmanager
def running(**settings):
    """Starts a server with no data unless DATA is set, and gives its process. It's killed at the end."""
    with tempfile.TemporaryDirectory(dir=".") as data:
        env = os.environ | {"DATA": data} | settings
        server = subprocess.Popen([os.environ["PROGRAM"]], stdout=subprocess.PIPE, env=env)
        try:
            assert server.stdout.readline(), "the server didn't start"
            yield server
        finally:
            server.kill()
            server.wait()


@contextlib.contextmanager
def running_on_archive(name):
    """Starts a server on an earlier release's data, in which Ann's lab has one design.

    Gives a session of hers, and the path of each of that design's runs by its name.
    """
    with tarfile.open(pathlib.Path(__file__).with_name(name)) as archive:
        archive.extractall(f"{name}.d")

    with running(DATA=f"{name}.d/data"):
        ann = log_in("ann")
        runs = "/designs/" + call("GET", "/designs", ann)["designs"][0]["id"] + "/runs"
        yield ann, {run["name"]: f"{runs}/{run['id']}" for run in call("GET", runs, ann)["runs"]}


def send(method, path, token=None, body=None, headers={}, indent=None):
    """Returns the reply's status and its JSON. A connection that was stopped counts as 503."""
    request = urllib.request.Request(os.environ["URL"].rstrip("/") + path, None, headers, method=method)
    if token:
        request.add_header("authorization", f"Bearer {token}")
    if body is not None:
        request.add_header("content-type", "application/json")
        request.data = json.dumps(body, indent=indent).encode()
    try:
        with urllib.request.urlopen(request, timeout=60) as reply:
            return reply.status, json.loads(reply.read() or "null")
    except urllib.error.HTTPError as refusal:
        return refusal.code, json.loads(refusal.read())
    except ConnectionResetError:
        return 503, None


def call(*request, **options):
    status, reply = send(*request, **options)
    assert status < 300, (status, reply)
    return reply


def call_until_served(method, path, token=None, body=None):
    """At its memory limit the server may stop any request or connection, so this tries again."""
    headers = {"idempotency-key": str(uuid.uuid4())} if token else {}
    deadline = time.monotonic() + 30
    while (reply := send(method, path, token, body, headers))[0] in STOPPED and time.monotonic() < deadline:
        time.sleep(0.1)
    assert reply[0] < 300, reply
    return reply[1]


def download(path, token):
    """Returns the rows of a CSV file."""
    request = urllib.request.Request(os.environ["URL"].rstrip("/") + path, None, {"authorization": f"Bearer {token}"})
    with urllib.request.urlopen(request, timeout=60) as reply:
        return list(csv.DictReader(reply.read().decode().splitlines()))


def longest_barcodes(count):
    return [f"S{number:039}" for number in range(count)]


def becomes_true(seconds, test):
    deadline = time.monotonic() + seconds
    while not test():
        if time.monotonic() > deadline:
            return False
        time.sleep(0.05)
    return True


def sign_up(name, via=call):
    return via("POST", "/join", body={"name": name, "password": PASSWORD})["token"]


def log_in(name):
    return call("POST", "/login", body={"name": name, "password": PASSWORD})["token"]


def ask(lab, tubes, max_positives, max_pool_size=None, via=call):
    """Asks for a design, and returns its path."""
    needs = {"tubes": tubes, "max_positives": max_positives, "max_pool_size": max_pool_size or tubes}
    return "/designs/" + via("POST", "/designs", lab, needs)["id"]


def status_after(seconds, lab, design, via=call):
    """Returns the design's status as soon as its search is over, or when the time is up."""
    deadline = time.monotonic() + seconds
    while (status := via("GET", design, lab)["status"]) == "waiting" and time.monotonic() < deadline:
        time.sleep(0.02)
    return status


def ready_design(lab, tubes, max_positives, max_pool_size=None):
    design = ask(lab, tubes, max_positives, max_pool_size)
    assert status_after(20, lab, design) == "ready", "no design came"
    return design
