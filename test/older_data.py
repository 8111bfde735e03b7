#!/usr/bin/env python3
"""Opens runs that earlier releases saved. Their design is for 9 tubes and one positive."""
from built_server import call, download, running_on_archive

# These were saved before there were rereads. The results from A1 were - + - - ? ? for "doubtful",
# and - + - - ? for "short", which has 5 samples.
with running_on_archive("data_before_rereads.tar.xz") as (ann, paths):
    a5, a6 = {"plate": 1, "well": "A5"}, {"plate": 1, "well": "A6"}
    assert call("GET", paths["short"], ann)["inconclusive_wells"] == [a5]

    run = paths["doubtful"]
    report = call("GET", run, ann)
    assert report["inconclusive_wells"] == [a5, a6] and report["retest"] == ["S5", "S8"]

    wells = [a6 | {"result": "negative"}, a5 | {"result": "positive"}]
    report = call("POST", f"{run}/rereads", ann, {"wells": wells})
    assert report["status"] == "complete" and report["inconclusive_wells"] == []
    assert report["positive"] == ["S5"] and len(report["negative"]) == 8
    answers = download(f"{run}/answers.csv", ann)
    assert answers[4] == {"sample": "S5", "answer": "positive", "basis": "pools"}
    assert answers[7] == {"sample": "S8", "answer": "negative", "basis": "pools"}

# These have answers that disagree with their wells. "cleared" had the results - + + - + - from A1,
# and negative retests of S5 and S6. "over" had - + - - ? ?, a positive retest of S5 and a reread of
# A5 as negative, which called S8 positive too.
with running_on_archive("data_with_misleading_runs.tar.xz") as (ann, paths):
    report = call("GET", paths["cleared"], ann)
    assert report["status"] == "complete" and len(report["negative"]) == 9
    assert report["contradicted_wells"] == [{"plate": 1, "well": well} for well in ["A2", "A3", "A5"]]

    assert call("GET", paths["over"], ann)["positive"] == ["S5", "S8"]
    report = call("POST", f"{paths['over']}/rereads", ann, {"wells": [{"well": "A6", "result": "positive"}]})
    assert report["status"] == "complete" and report["positive"] == ["S5", "S8"]
