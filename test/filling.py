"""Helpers for the scripts that fill the built server, and check that it goes on serving."""
import contextlib
import time

from built_server import PASSWORD, call, download, log_in, ready_design, running, send, sign_up


def post_until_full(lab, path, body):
    """Returns the ids of the rows that were accepted."""
    ids = []
    while (reply := send("POST", path, lab, body))[0] == 201:
        ids.append(reply[1]["id"])
    assert reply[0] == 507, reply
    return ids


def listed(lab, path):
    """Returns the ids in every page of a design's runs or results."""
    ids, cursor = set(), ""
    while cursor is not None:
        page = call("GET", f"{path}?limit=200&from={cursor}", lab)
        ids |= {row["id"] for row in page[path.rsplit("/")[-1]]}
        cursor = page["next"]
    return ids


@contextlib.contextmanager
def restarted(settings, seconds):
    """A server that has no room to serve exits about a second after it has loaded its data."""
    with running(**settings) as server:
        time.sleep(seconds)
        assert server.poll() is None, f"the server exited with {server.returncode}"
        yield server


def fill_with_runs(settings, digits, at_least, seconds):
    """Has Ann fill a new server with her largest runs, and restarts it three times.

    Returns her first session, her design, and her runs' paths.
    """
    with running(**settings):
        ann, _ = sign_up("ann"), sign_up("bob")
        design = ready_design(ann, 10_000, 0)
        barcodes = [f"S{number:0{digits}}" for number in range(1, 10_001)]
        ids = post_until_full(ann, f"{design}/runs", {"samples": barcodes})
        assert len(ids) >= at_least, f"only {len(ids)} runs fit"
        log_in("ann"), log_in("bob")

    for _ in range(3):
        with restarted(settings, seconds) as server:
            log_in("bob")
            assert listed(log_in("ann"), f"{design}/runs") == set(ids)
            server.terminate()
            assert server.wait(timeout=30) == 0

    return ann, design, [f"{design}/runs/{run}" for run in ids]


def check_short_barcodes(megabytes, at_least, seconds):
    settings = {"STET_MEMORY": f"{megabytes}M", "DATA": f"short-{megabytes}"}
    _, design, _ = fill_with_runs(settings, 9, at_least, seconds)
    with running(**settings):
        assert send("DELETE", design, log_in("ann"))[0] == 204
        ready_design(log_in("bob"), 9, 1, 3)


def check_long_barcodes(seconds, session_age):
    settings = {"STET_MEMORY": "512M", "DATA": "long"}
    first_session, _, runs = fill_with_runs(settings, 39, 200, seconds)
    with running(**settings):
        time.sleep(session_age)
        ann = log_in("ann")
        assert len(download(f"{runs[0]}/answers.csv", ann)) == 10_000
        assert send("DELETE", runs[0], ann)[0] == 204
        assert send("DELETE", "/me", first_session, {"password": PASSWORD})[0] == 204
        log_in("bob")
