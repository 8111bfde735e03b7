#!/usr/bin/env python3
"""Rereads a run that was saved before there were rereads.

The archive is the data folder of that release. Ann's lab has a design for 9 tubes, and two runs. The
results from A1 were - + - - ? ? for "doubtful", and - + - - ? for "short", which has 5 samples.
"""
import pathlib
import tarfile

from built_server import PASSWORD, call, download, running

with tarfile.open(pathlib.Path(__file__).with_name("data_before_rereads.tar.xz")) as archive:
    archive.extractall()

with running(DATA="data"):
    ann = call("POST", "/login", body={"name": "ann", "password": PASSWORD})["token"]
    runs = "/designs/" + call("GET", "/designs", ann)["designs"][0]["id"] + "/runs"
    paths = {run["name"]: f"{runs}/{run['id']}" for run in call("GET", runs, ann)["runs"]}
    a5, a6 = {"plate": 1, "well": "A5"}, {"plate": 1, "well": "A6"}
    assert call("GET", paths["short"], ann)["inconclusive_wells"] == [a5]

    run = paths["doubtful"]
    report = call("GET", run, ann)
    assert report["inconclusive_wells"] == [a5, a6] and report["retest"] == ["S5", "S8"]

    wells = [a6 | {"result": "negative"}, a5 | {"result": "positive"}]
    report = call("POST", f"{run}/rereads", ann, {"wells": wells})
    assert report["status"] == "complete" and report["inconclusive_wells"] == []
    assert report["positive"] == ["S5"] and len(report["negative"]) == 8
    answers = download(f"{run}/answers.csv", ann)
    assert answers[4] == {"sample": "S5", "answer": "positive", "basis": "pools"}
    assert answers[7] == {"sample": "S8", "answer": "negative", "basis": "pools"}
