#!/usr/bin/env python3
"""Sends the built server the longest chains, and asks for reports on both sides of the size limit."""
import csv
import io
import urllib.parse

from service import add_work, call, new_curator, running


def long_chain(size):
    """Has a gap after each holding, and fills most of the 1 MiB that a request may have."""
    return [
        {
            "owner": f"Owner {i}",
            "acquired": f"circa {1000 + 15 * i}",
            "transferred": f"{1005 + 15 * i}",
            "sources": [f"{i:04} " + "x" * 1995],
        }
        for i in range(size)
    ]


def outlasting_chain(size):
    """Each holding overlaps every earlier one, and longest the first, which has the most sources."""
    chain = [{"owner": f"Owner {i}", "acquired": f"{1000 + i}", "transferred": f"{2000 + i}"} for i in range(size)]
    chain[0] |= {"transferred": "3000", "sources": ["x" * 2000] * 100}
    return chain


with running():
    cora = new_curator()
    add_work(cora, "Too long", long_chain(501), status=400)
    for n in range(34):
        assert len(add_work(cora, f"Work {n}", long_chain(500))["findings"]) == 499
    assert call(cora, "GET", "/artworks/2/chain")["holdings"] == long_chain(500)

    # 1005-12-31 to 1010-01-01 becomes 1005-12-31 to 1015-01-01.
    assert call(cora, "GET", "/findings")["items"][0]["days"] == 1462
    call(cora, "PUT", "/museums/1/circa_years", {"circa_years": 0})
    assert call(cora, "GET", "/findings")["items"][0]["days"] == 3288

    assert call(cora, "GET", "/findings/report.csv", status=422)["code"] == "too_large"
    report = call(cora, "GET", "/findings/report.csv?filter=" + urllib.parse.quote("artwork_id <= 33"))
    rows = list(csv.DictReader(io.StringIO(report, newline="")))
    assert len(rows) == 32 * 499
    assert rows[-1]["later_sources"] == long_chain(500)[-1]["sources"][0]

    carl = new_curator("carl")
    for n in range(30):
        findings = add_work(carl, f"Work {n}", outlasting_chain(500))["findings"]
        assert [(found["earlier"], found["later"]) for found in findings] == [(0, i) for i in range(1, 500)]
    call(carl, "PUT", "/museums/2/circa_years", {"circa_years": 0})

    # Every row repeats the first holding's sources, so one such work is too much for a report.
    assert call(carl, "GET", "/findings/report.csv?museum_id=2", status=422)["code"] == "too_large"
    assert call(carl, "GET", "/findings/report.csv?museum_id=2&to=1001").count("x" * 2000) == 30 * 100

    call(cora, "DELETE", "/artworks/2?version=1", status=204)

    # Short rows come before the longest ones, which have a stretch on each side of every holding.
    cleo = new_curator("cleo")
    for n in range(300):
        add_work(cleo, f"Blank {n}", [])
    for n in range(100):
        add_work(cleo, f"{'Large' if n < 62 else 'Extra'} {n}", long_chain(500))
    call(cleo, "PUT", "/museums/3/circa_years", {"circa_years": 0})

    search = "from=0001&to=9999&museum_id=3"
    works = call(cleo, "GET", f"/unaccounted?{search}&sort=days")["items"]
    assert [len(work["stretches"]) for work in works] == [501] * 100
    details = {"accession_number": "M", "title": works[0]["title"], "artist": "Klimt"}
    call(cleo, "PUT", f"/artworks/{works[0]['id']}", details | {"made": "1001"}, status=409)
    call(cleo, "PUT", f"/artworks/{works[0]['id']}", details | {"made": "1000"})

    assert call(cleo, "GET", f"/unaccounted/report.csv?{search}", status=422)["code"] == "too_large"
    csv.field_size_limit(2 << 20)
    report = call(cleo, "GET", f"/unaccounted/report.csv?{search}&title=large")
    rows = list(csv.DictReader(io.StringIO(report, newline="")))
    assert len(rows) == 62 and rows[0]["stretches"].startswith("1000-01-01 to 1000-12-30\n")
    assert rows[-1]["chain"].split("\n") == [
        f"{held['owner']}, {held['acquired']} to {held['transferred']} [{held['sources'][0]}]" for held in long_chain(500)
    ]

    # The sources are a little shorter, to leave room in the request for a mark on every holding.
    marked = [held | {"possibly": True, "sources": [held["sources"][0][:-20]]} for held in long_chain(500)]
    assert add_work(cleo, "Doubtful", marked)["findings"] == []
    assert call(cleo, "GET", f"/unaccounted?{search}&title=doubtful")["items"][0]["days"] == 3652059

    # A sure owner at each end proves every gap between them, and each accounts for 1,462 days.
    del marked[0]["possibly"], marked[-1]["possibly"]
    for n in range(30):
        assert len(add_work(cleo, f"Marked {n}", marked)["findings"]) == 499
    works = call(cleo, "GET", f"/unaccounted?{search}&title=marked")["items"]
    assert [work["days"] for work in works] == [3652059 - 2 * 1462] * 30
    assert call(cleo, "GET", f"/artworks/{works[0]['id']}/chain")["holdings"] == marked

    labels = [("possibly " if "possibly" in held else "") + held["owner"] for held in marked]
    report = call(cleo, "GET", "/findings/report.csv?filter=" + urllib.parse.quote("earlier_possibly or later_possibly"))
    rows = list(csv.DictReader(io.StringIO(report, newline="")))
    assert [(row["earlier_owner"], row["later_owner"]) for row in rows] == list(zip(labels, labels[1:])) * 30
    report = call(cleo, "GET", f"/unaccounted/report.csv?{search}&title=marked")
    rows = list(csv.DictReader(io.StringIO(report, newline="")))
    assert [line.split(",")[0] for row in rows for line in row["chain"].split("\n")] == labels * 30
