#!/usr/bin/env python3
"""Does what its namesake in test/ does at three memory limits, and leaves with an old session.

It takes about 14 minutes. Run it in an empty folder, with PROGRAM, PORT and URL set as for test/.
"""
import pathlib
import sys

sys.path.append(str(pathlib.Path(__file__).resolve().parent.parent / "test"))
from filling import check_long_barcodes, check_short_barcodes

for megabytes, at_least in [(256, 1), (512, 300), (1024, 300)]:
    check_short_barcodes(megabytes, at_least, seconds=10)

check_long_barcodes(seconds=10, session_age=601)
