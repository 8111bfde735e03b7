"""Helpers for the scripts that fill the built server, and check that it goes on serving."""
import contextlib
import time
from concurrent.futures import ThreadPoolExecutor

from built_server import PASSWORD, becomes_true, call, download, log_in, ready_design, running, send, sign_up

# The results for a design that expects no positives, and has all its tubes in one well.
ONE_NEGATIVE_WELL = {"wells": [{"well": "A1", "result": "negative"}]}


def post_until_full(lab, path, body):
    """Returns the ids of the rows that were accepted."""
    ids = []
    while (reply := send("POST", path, lab, body))[0] == 201:
        ids.append(reply[1]["id"])
    assert reply[0] == 507, reply
    return ids


def at_once(work, labs, posters=1):
    """Returns the paths of all the rows that `work` added, by lab."""
    added = {lab: [] for lab in labs}
    with ThreadPoolExecutor(len(labs) * posters) as pool:
        for lab, paths in zip(labs * posters, pool.map(work, labs * posters)):
            added[lab] += paths
    return added


def add_rows(labs, tubes, table, body):
    paths = {lab: f"{ready_design(lab, tubes, 0)}/{table}" for lab in labs}
    return at_once(lambda lab: [f"{paths[lab]}/{row}" for row in post_until_full(lab, paths[lab], body)], labs, 4)


def listed(lab, path):
    """Returns the ids in every page of a design's runs or results."""
    ids, cursor = set(), ""
    while cursor is not None:
        page = call("GET", f"{path}?limit=200&from={cursor}", lab)
        ids |= {row["id"] for row in page[path.rsplit("/")[-1]]}
        cursor = page["next"]
    return ids


@contextlib.contextmanager
def restarted(settings, seconds):
    """A server that has no room to serve exits about a second after it has loaded its data."""
    with running(**settings) as server:
        time.sleep(seconds)
        assert server.poll() is None, f"the server exited with {server.returncode}"
        yield server


def check_restart_after(fill, data, has_pages=True):
    """Has eight labs `fill` a new server, which has to restart and let each log in, read, delete and leave.

    `has_pages` says that their rows are runs or batches, whose lists are then read in full.
    """
    names = [f"lab{number}" for number in range(8)]
    settings = {"STET_MEMORY": "256M", "SEARCH_EFFORT": "0", "DATA": data}
    with running(**settings):
        labs = [sign_up(name) for name in names]
        added = fill(labs)
        for name in names:
            log_in(name)

    with restarted(settings, seconds=1):
        sessions = [log_in(name) for name in names]
        for lab, paths in zip(sessions, added.values()):
            for path in paths[:1] + paths[-1:]:
                call("GET", path, lab)
            if paths and has_pages:
                table = paths[0].rpartition("/")[0]
                assert {f"{table}/{row}" for row in listed(lab, table)} == set(paths)

        for lab, paths in zip(sessions, added.values()):
            for path in paths[:1]:
                call("DELETE", path, lab)
            call("DELETE", "/me", lab, {"password": PASSWORD})

        # That makes room for somebody else.
        assert becomes_true(10, lambda: send("POST", "/join", body={"name": "newlab", "password": PASSWORD})[0] < 300)
        lab = log_in("newlab")
        needs = {"tubes": 9, "max_positives": 1, "max_pool_size": 3}
        assert becomes_true(10, lambda: send("POST", "/designs", lab, needs)[0] == 202), fill.__name__


def fill_with_runs(settings, digits, at_least, seconds):
    """Has Ann fill a new server with her largest runs, and restarts it three times.

    Returns her first session, her design, and her runs' paths.
    """
    with running(**settings):
        ann, _ = sign_up("ann"), sign_up("bob")
        design = ready_design(ann, 10_000, 0)
        barcodes = [f"S{number:0{digits}}" for number in range(1, 10_001)]
        ids = post_until_full(ann, f"{design}/runs", {"samples": barcodes})
        assert len(ids) >= at_least, f"only {len(ids)} runs fit"
        log_in("ann"), log_in("bob")

    for _ in range(3):
        with restarted(settings, seconds) as server:
            log_in("bob")
            assert listed(log_in("ann"), f"{design}/runs") == set(ids)
            server.terminate()
            assert server.wait(timeout=30) == 0

    return ann, design, [f"{design}/runs/{run}" for run in ids]


def check_short_barcodes(megabytes, at_least, seconds):
    settings = {"STET_MEMORY": f"{megabytes}M", "DATA": f"short-{megabytes}"}
    _, design, _ = fill_with_runs(settings, 9, at_least, seconds)
    with running(**settings):
        assert send("DELETE", design, log_in("ann"))[0] == 204
        ready_design(log_in("bob"), 9, 1, 3)


def check_long_barcodes(seconds, session_age):
    settings = {"STET_MEMORY": "512M", "DATA": "long"}
    first_session, _, runs = fill_with_runs(settings, 39, 200, seconds)
    with running(**settings):
        time.sleep(session_age)
        ann = log_in("ann")
        assert len(download(f"{runs[0]}/answers.csv", ann)) == 10_000
        assert send("DELETE", runs[0], ann)[0] == 204
        assert send("DELETE", "/me", first_session, {"password": PASSWORD})[0] == 204
        log_in("bob")
