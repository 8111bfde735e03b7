#!/usr/bin/env python3
"""Opens two runs that an earlier release saved with answers that disagree with their wells.

The archive is the data folder of that release. Ann's lab has a design for 9 tubes and one positive.
"cleared" had the results - + + - + - from A1, and negative retests of S5 and S6. "over" had
- + - - ? ?, a positive retest of S5 and a reread of A5 as negative, which called S8 positive too.
"""
import pathlib
import tarfile

from built_server import PASSWORD, call, running

with tarfile.open(pathlib.Path(__file__).with_name("data_with_misleading_runs.tar.xz")) as archive:
    archive.extractall()

with running(DATA="data"):
    ann = call("POST", "/login", body={"name": "ann", "password": PASSWORD})["token"]
    runs = "/designs/" + call("GET", "/designs", ann)["designs"][0]["id"] + "/runs"
    paths = {run["name"]: f"{runs}/{run['id']}" for run in call("GET", runs, ann)["runs"]}

    report = call("GET", paths["cleared"], ann)
    assert report["status"] == "complete" and len(report["negative"]) == 9
    assert report["contradicted_wells"] == [{"plate": 1, "well": well} for well in ["A2", "A3", "A5"]]

    assert call("GET", paths["over"], ann)["positive"] == ["S5", "S8"]
    report = call("POST", f"{paths['over']}/rereads", ann, {"wells": [{"well": "A6", "result": "positive"}]})
    assert report["status"] == "complete" and report["positive"] == ["S5", "S8"]
