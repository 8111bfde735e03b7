#!/usr/bin/env python3
"""Runs README.md's example on the built server, and compares what it prints with what's shown."""
import contextlib
import os
import pathlib
import re
import shutil
import signal
import subprocess
import sys

if not (shutil.which("curl") and shutil.which("jq")):
    pathlib.Path(os.environ["SKIP_FILE"]).write_text("the example needs curl and jq")
    sys.exit()

readme = (pathlib.Path(__file__).resolve().parent.parent / "README.md").read_text()
example, shown = (re.search(f"```{kind}\n(.*?)```", readme, re.DOTALL)[1] for kind in ["sh", "text"])

# The program is built already, and has to use this script's port.
os.mkdir("tmp")
os.symlink(os.environ["PROGRAM"], "tmp/main")
example = example.replace("stet build\n", "").replace(":8080", ":" + os.environ["PORT"])

env = os.environ | {"TMPDIR": os.getcwd()}
shell = subprocess.Popen(["bash", "-ec", example], env=env, stdout=subprocess.PIPE, text=True, start_new_session=True)
try:
    printed, _ = shell.communicate(timeout=60)
finally:
    with contextlib.suppress(ProcessLookupError):
        os.killpg(shell.pid, signal.SIGKILL)  # An example that fails partway leaves its server running.

assert shell.returncode == 0 and "sample,tube,plate,well\n" in printed and shown in printed, printed
