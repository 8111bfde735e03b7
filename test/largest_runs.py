#!/usr/bin/env python3
"""Follows racks of 10,000 samples with the longest barcodes through the built server."""
import random

from built_server import call, download, longest_barcodes, ready_design, running, sign_up

BARCODES = longest_barcodes(10_000)


def start_run(lab, design, barcodes):
    """Returns the run's path, and the barcodes that its sheets put in each well."""
    run = f"{design}/runs/" + call("POST", f"{design}/runs", lab, {"samples": barcodes})["id"]
    wells = {}
    for plate in range(1, call("GET", design, lab)["plate_count"] + 1):
        for row in download(f"{run}/plates/{plate}/sheet.csv", lab):
            assert row["sample"] == barcodes[int(row["tube"]) - 1]
            wells.setdefault((plate, row["well"]), set()).add(row["sample"])
    return run, wells


def post_results(lab, run, wells, read):
    results = [{"plate": plate, "well": well, "result": read(pool)} for (plate, well), pool in wells.items()]
    return call("POST", f"{run}/results", lab, {"wells": results})


with running(DATA="data", SEARCH_EFFORT="0"):
    ann = sign_up("ann")

    # These have the largest pools, the most transfers and the most wells.
    for max_positives, count in [(1, 10_000), (98, 10_000), (98, 4_321), (10_000, 10_000)]:
        barcodes = BARCODES[:count]
        run, wells = start_run(ann, ready_design(ann, 10_000, max_positives), barcodes)
        infected = set(random.Random(1).sample(barcodes, max_positives))
        report = post_results(ann, run, wells, lambda pool: "positive" if pool & infected else "negative")
        assert report["status"] == "complete" and report["positive"] == sorted(infected)
        assert report["negative"] == [barcode for barcode in barcodes if barcode not in infected]

    # Every sample is retested, in one post.
    run, wells = start_run(ann, ready_design(ann, 10_000, 5, max_pool_size=64), BARCODES)
    assert post_results(ann, run, wells, lambda _: "inconclusive")["retest"] == BARCODES
    retests = [{"sample": barcode, "result": "negative"} for barcode in BARCODES]
    report = call("POST", f"{run}/retests", ann, {"samples": retests})
    assert report["status"] == "complete" and report["negative"] == BARCODES

with running(DATA="data"):
    assert call("GET", run, ann) == report
    answers = [{"sample": barcode, "answer": "negative", "basis": "retest"} for barcode in BARCODES]
    assert download(f"{run}/answers.csv", ann) == answers
