#!/usr/bin/env python3
"""Runs searches on the built server until its memory is full, which a scene can't do.

Its limits of 20M to 30M need an optimized build, as from `stet build` or `stet test --thorough
--scripts`. The development build that plain `stet test --scripts` makes is too big for them, so
this fails there.
"""
import contextlib
import functools

import built_server
from built_server import call_until_served, running, sign_up

ask = functools.partial(built_server.ask, via=call_until_served)
status_after = functools.partial(built_server.status_after, via=call_until_served)


@contextlib.contextmanager
def lab_on_server(megabytes):
    with running(STET_MEMORY=f"{megabytes}M", SEARCH_EFFORT="0"):
        yield sign_up("ann", via=call_until_served)


# A search that needs more memory than there is fails, and the lab's next one runs.
with lab_on_server(20) as lab:
    assert status_after(60, lab, ask(lab, 10_000, 98)) == "failed"
    assert status_after(60, lab, ask(lab, 9, 1)) == "ready"

# Designs pile up until there's no room to find or save another. Some may fail, but whenever the lab
# makes room, its searches have to go on.
for megabytes in [22, 26, 30]:
    with lab_on_server(megabytes) as lab:
        kept, was_full = [], False
        for _ in range(40):
            path = ask(lab, 10_000, 10)
            if status_after(2, lab, path) != "ready":
                was_full = True
                while kept:
                    call_until_served("DELETE", kept.pop(), lab)
                assert status_after(30, lab, path) != "waiting", "a search was forgotten"
            kept.append(path)

        assert was_full, "the memory never filled, so ask for more designs"
        for path in kept:
            call_until_served("DELETE", path, lab)
        assert status_after(30, lab, ask(lab, 9, 1)) == "ready"
