#!/usr/bin/env python3
"""Changes a museum's circa years while its curators, and another museum's, keep on writing."""
import concurrent.futures
import itertools
import time

from service import add_work, call, new_curator, running

# Its gap is 732 days with a circa of 5 years, and 2558 with one of 0.
CHAIN = [
    {"owner": "Bloch", "acquired": "1907", "transferred": "circa 1933"},
    {"owner": "Belvedere", "acquired": "1941"},
]

# It has 499 gaps. Enough of these make the change take some seconds, as a large collection does.
LONG_CHAIN = [
    {"owner": f"Owner {i}", "acquired": f"circa {1000 + 15 * i}", "transferred": f"{1005 + 15 * i}"}
    for i in range(500)
]


def keep_writing(curator, writer, change):
    """Adds works until the change has ended, and returns how many."""
    deadline = time.monotonic() + 60
    for n in itertools.count(1):
        add_work(curator, f"Work {writer}.{n}", CHAIN)
        if change.done():
            return n
        assert time.monotonic() < deadline, "the change never got its turn"


def count(token, query):
    return call(token, "GET", f"/findings/report.csv?{query}").count("\n") - 1


with running(), concurrent.futures.ThreadPoolExecutor(4) as pool:
    cora, carl = new_curator("cora"), new_curator("carl")
    for n in range(150):
        add_work(cora, f"Work {n}", LONG_CHAIN)

    change = pool.submit(call, cora, "PUT", "/museums/1/circa_years", {"circa_years": 0})
    writers = [pool.submit(keep_writing, curator, i, change) for i, curator in enumerate([cora, cora, carl])]
    change.result()
    first, second, elsewhere = [writer.result() for writer in writers]

    assert count(cora, "museum_id=1") == count(cora, "min_days=2558") == 150 * 499 + first + second
    assert count(cora, "museum_id=2") == count(cora, "max_days=732") == elsewhere
