#!/usr/bin/env python3
"""Fills the built server with runs and restarts it. slow/full_server.py does so with real waits."""
from filling import check_long_barcodes, check_short_barcodes

check_short_barcodes(512, at_least=300, seconds=2)
check_long_barcodes(seconds=2, session_age=0)
