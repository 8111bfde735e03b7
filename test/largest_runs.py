#!/usr/bin/env python3
"""Follows racks of 10,000 samples with the longest barcodes through the built server."""
import random

from built_server import call, download, longest_barcodes, ready_design, running, sign_up

BARCODES = longest_barcodes(10_000)


def start_run(lab, design, barcodes):
    """Returns the run's path, and the barcodes that its sheets put in each well."""
    run = f"{design}/runs/" + call("POST", f"{design}/runs", lab, {"samples": barcodes})["id"]
    wells = {}
    for plate in range(1, call("GET", design, lab)["plate_count"] + 1):
        for row in download(f"{run}/plates/{plate}/sheet.csv", lab):
            assert row["sample"] == barcodes[int(row["tube"]) - 1]
            wells.setdefault((plate, row["well"]), set()).add(row["sample"])
    return run, wells


def post_results(lab, run, wells, read, route="results"):
    results = [{"plate": plate, "well": well, "result": read(pool)} for (plate, well), pool in wells.items()]
    return call("POST", f"{run}/{route}", lab, {"wells": results})


with running(DATA="data", SEARCH_EFFORT="0"):
    ann = sign_up("ann")

    # These have the largest pools, the most transfers and the most wells.
    for max_positives, count in [(1, 10_000), (98, 10_000), (98, 4_321), (10_000, 10_000)]:
        barcodes = BARCODES[:count]
        design = ready_design(ann, 10_000, max_positives)
        run, wells = start_run(ann, design, barcodes)
        infected = set(random.Random(1).sample(barcodes, max_positives))
        read_right = lambda pool: "positive" if pool & infected else "negative"
        report = post_results(ann, run, wells, read_right)
        assert report["status"] == "complete" and report["positive"] == sorted(infected)
        assert report["negative"] == [barcode for barcode in barcodes if barcode not in infected]

        # It comes to the same if every well has to be reread, in one post.
        run = f"{design}/runs/" + call("POST", f"{design}/runs", ann, {"samples": barcodes})["id"]
        listed = post_results(ann, run, wells, lambda _: "inconclusive")["inconclusive_wells"]
        assert sorted((well["plate"], well["well"]) for well in listed) == sorted(wells)
        assert post_results(ann, run, wells, read_right, "rereads") | {"id": report["id"]} == report

    # Each sample has a well to itself, and they're all reread as negative.
    reread_run, wells = start_run(ann, ready_design(ann, 10_000, 10_000, max_pool_size=1), BARCODES)
    listed = post_results(ann, reread_run, wells, lambda _: "inconclusive")["inconclusive_wells"]
    in_order = [{"plate": plate, "well": f"{row}{column}"} for plate in range(1, 106) for row in "ABCDEFGH" for column in range(1, 13)]
    assert listed == in_order[:10_000] and listed[-1] == {"plate": 105, "well": "B4"}
    post_results(ann, reread_run, wells, lambda _: "negative", "rereads")

    # Every sample is retested, in one post.
    run, wells = start_run(ann, ready_design(ann, 10_000, 5, max_pool_size=64), BARCODES)
    assert post_results(ann, run, wells, lambda _: "inconclusive")["retest"] == BARCODES
    retests = [{"sample": barcode, "result": "negative"} for barcode in BARCODES]
    report = call("POST", f"{run}/retests", ann, {"samples": retests})
    assert report["status"] == "complete" and report["negative"] == BARCODES

    # Every well is positive and every retest is negative, so each well is contradicted.
    cleared_run, wells = start_run(ann, ready_design(ann, 10_000, 0, max_pool_size=2), BARCODES)
    assert post_results(ann, cleared_run, wells, lambda _: "positive")["contradicted_wells"] == []
    listed = call("POST", f"{cleared_run}/retests", ann, {"samples": retests})["contradicted_wells"]
    assert listed == in_order[:5_000]

with running(DATA="data"):
    assert call("GET", run, ann) == report
    answers = [{"sample": barcode, "answer": "negative", "basis": "retest"} for barcode in BARCODES]
    assert download(f"{run}/answers.csv", ann) == answers

    report = call("GET", reread_run, ann)
    assert report["status"] == "complete" and report["negative"] == BARCODES
    assert report["inconclusive_wells"] == []
