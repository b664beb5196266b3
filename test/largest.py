#!/usr/bin/env python3
"""Sends the built server the longest chains, and asks for reports on both sides of the size limit."""
import csv
import io
import urllib.parse

from service import add_work, call, new_curator, running


def long_chain(size):
    """Has a gap after each holding, and fills most of the 1 MiB that a request may have."""
    return [
        {
            "owner": f"Owner {i}",
            "acquired": f"circa {1000 + 15 * i}",
            "transferred": f"{1005 + 15 * i}",
            "sources": [f"{i:04} " + "x" * 1995],
        }
        for i in range(size)
    ]


with running():
    cora = new_curator()
    add_work(cora, "Too long", long_chain(501), status=400)
    for n in range(34):
        assert len(add_work(cora, f"Work {n}", long_chain(500))["findings"]) == 499
    assert call(cora, "GET", "/artworks/2/chain")["holdings"] == long_chain(500)

    # 1005-12-31 to 1010-01-01 becomes 1005-12-31 to 1015-01-01.
    assert call(cora, "GET", "/findings")["items"][0]["days"] == 1462
    call(cora, "PUT", "/museums/1/circa_years", {"circa_years": 0})
    assert call(cora, "GET", "/findings")["items"][0]["days"] == 3288

    assert call(cora, "GET", "/findings/report.csv", status=422)["code"] == "too_large"
    report = call(cora, "GET", "/findings/report.csv?filter=" + urllib.parse.quote("artwork_id <= 33"))
    rows = list(csv.DictReader(io.StringIO(report, newline="")))
    assert len(rows) == 32 * 499
    assert rows[-1]["later_sources"] == long_chain(500)[-1]["sources"][0]
