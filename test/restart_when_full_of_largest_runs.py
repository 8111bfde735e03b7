#!/usr/bin/env python3
"""One lab fills the built server with its largest runs, and it's restarted again and again.

The script of this name in slow/ does so with real waits.
"""
from filling import check_long_barcodes, check_short_barcodes

check_short_barcodes(512, at_least=300, seconds=2)
check_long_barcodes(seconds=2, session_age=0)
