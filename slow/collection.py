#!/usr/bin/env python3
"""Has eight curators enter a large collection at once, and then times the work that spans all of it.

It needs PROGRAM, PORT and an empty database in DATABASE_URL, as the scripts in test/ do, and psql.
"""
import concurrent.futures
import http.client
import os
import subprocess
import sys
import time
import urllib.parse

sys.path.insert(0, os.path.join(os.path.dirname(__file__), "..", "test"))
from service import PORT, add_work, call, new_curator, running, sign_in

WORKS = 50_000

# With a circa of 5 years it has no findings, and with one of 0 it has nine gaps.
CHAIN = [
    {
        "owner": f"Owner {i}",
        "acquired": f"circa {1800 + 20 * i}",
        "transferred": f"{1817 + 20 * i}",
        "sources": [f"Sale catalogue {i}, lot 12"],
    }
    for i in range(10)
]

DEALERS = " or ".join(f'{side}_owner contains "dealer {i}"' for i in range(100) for side in ["earlier", "later"])
SLOW_REPORT = "/findings/report.csv?filter=" + urllib.parse.quote(DEALERS)


def timed(*request):
    began = time.monotonic()
    reply = call(*request)
    print(f"{time.monotonic() - began:6.2f} s  {request[1]} {request[2]}", flush=True)
    return reply


def at_once(*request):
    began = time.monotonic()
    timed(*request)
    assert time.monotonic() - began < 2


def give_up_on(token, path):
    connection = http.client.HTTPConnection("127.0.0.1", PORT)
    connection.request("GET", path, headers={"Authorization": f"Bearer {token}"})
    time.sleep(0.3)
    connection.close()


def statements_running():
    query = "select count(*) - 1 from pg_stat_activity where state = 'active' and backend_type = 'client backend'"
    return int(subprocess.check_output(["psql", os.environ["DATABASE_URL"], "-Atc", query]))


with running():
    cora = new_curator()
    with concurrent.futures.ThreadPoolExecutor(8) as curators:
        list(curators.map(lambda n: add_work(cora, f"Work {n}", CHAIN), range(WORKS)))

    timed(cora, "PUT", "/museums/1/circa_years", {"circa_years": 0})
    assert len(timed(cora, "GET", "/findings?artist=klimt&from=1933&to=1945&sort=-days")["items"]) == 100
    assert len(timed(cora, "GET", "/artworks?kind=gap&min_days=365&sort=title")["items"]) == 100
    assert timed(cora, "GET", "/findings/report.csv?from=1900").count("\n") == 1 + 5 * WORKS

    # Every work has a stretch before each holding, and one after the last.
    for period, stretches in [("from=1933&to=1945", 1), ("from=0001&to=9999", 11)]:
        for rest in ["", "sort=-days", "sort=title", "sort=-findings.days", "sort=artist,days&min_days=1&max_days=4000000"]:
            first = timed(cora, "GET", f"/unaccounted?{period}&{rest}")
            second = timed(cora, "GET", f"/unaccounted?{period}&{rest}&after={first['next']}")
            assert [len(work["stretches"]) for work in first["items"] + second["items"]] == [stretches] * 200
        assert timed(cora, "GET", f"/unaccounted/report.csv?{period}").count("\r\n") == 1 + WORKS

    carl = new_curator("carl")
    with concurrent.futures.ThreadPoolExecutor(8) as pool:
        reports = [pool.submit(call, cora, "GET", SLOW_REPORT) for _ in range(8)]
        time.sleep(1)
        at_once(carl, "GET", "/findings/report.csv?museum_id=2")
        at_once(carl, "GET", "/unaccounted/report.csv?from=1933&to=1945&museum_id=2")
        assert [report.result().count("\n") for report in reports] == [1] * 8

    for _ in range(20):
        give_up_on(cora, SLOW_REPORT)
    left = statements_running()
    assert left <= 1, f"{left} dropped reports are still running"

    timed(cora, "PUT", "/museums/1/circa_years", {"circa_years": 5})
    assert timed(cora, "GET", "/findings")["items"] == []

    admin = sign_in("admin")
    [account] = [account for account in call(admin, "GET", "/accounts")["items"] if account["name"] == "cora"]
    with concurrent.futures.ThreadPoolExecutor(5) as pool:
        changes = []
        for years, status in enumerate([200, 401, 401, 401, 401]):
            changes.append(pool.submit(call, cora, "PUT", "/museums/1/circa_years", {"circa_years": years}, status))
            time.sleep(0.2)
        at_once(admin, "DELETE", f"/accounts/{account['id']}", None, 204)
        at_once(cora, "GET", "/museums", None, 401)
        for change in changes:
            change.result()
    assert call(admin, "GET", "/museums")["items"][0]["circa_years"] == 0
