#!/usr/bin/env python3
"""Has eight curators enter a large collection at once, and then times the work that spans all of it.

It needs PROGRAM, PORT and an empty database in DATABASE_URL, as the scripts in test/ do.
"""
import concurrent.futures
import os
import sys
import time

sys.path.insert(0, os.path.join(os.path.dirname(__file__), "..", "test"))
from service import add_work, call, new_curator, running

WORKS = 50_000

# With a circa of 5 years it has no findings, and with one of 0 it has nine gaps.
CHAIN = [
    {
        "owner": f"Owner {i}",
        "acquired": f"circa {1800 + 20 * i}",
        "transferred": f"{1817 + 20 * i}",
        "sources": [f"Sale catalogue {i}, lot 12"],
    }
    for i in range(10)
]


def timed(*request):
    began = time.monotonic()
    reply = call(*request)
    print(f"{time.monotonic() - began:6.2f} s  {request[1]} {request[2]}", flush=True)
    return reply


with running():
    cora = new_curator()
    with concurrent.futures.ThreadPoolExecutor(8) as curators:
        list(curators.map(lambda n: add_work(cora, f"Work {n}", CHAIN), range(WORKS)))

    timed(cora, "PUT", "/museums/1/circa_years", {"circa_years": 0})
    assert len(timed(cora, "GET", "/findings?artist=klimt&from=1933&to=1945&sort=-days")["items"]) == 100
    assert len(timed(cora, "GET", "/artworks?kind=gap&min_days=365&sort=title")["items"]) == 100
    assert timed(cora, "GET", "/findings/report.csv?from=1900").count("\n") == 1 + 5 * WORKS

    # Every work has a stretch before each holding, and one after the last.
    for period, stretches in [("from=1933&to=1945", 1), ("from=0001&to=9999", 11)]:
        for rest in ["", "sort=-days", "sort=title", "sort=-findings.days", "sort=artist,days&min_days=1&max_days=4000000"]:
            first = timed(cora, "GET", f"/unaccounted?{period}&{rest}")
            second = timed(cora, "GET", f"/unaccounted?{period}&{rest}&after={first['next']}")
            assert [len(work["stretches"]) for work in first["items"] + second["items"]] == [stretches] * 200
        assert timed(cora, "GET", f"/unaccounted/report.csv?{period}").count("\r\n") == 1 + WORKS

    timed(cora, "PUT", "/museums/1/circa_years", {"circa_years": 5})
    assert timed(cora, "GET", "/findings")["items"] == []
