#!/usr/bin/env python3
"""Has a stolen token guess the password from many addresses, while its session is ended in each way."""
import concurrent.futures
import contextlib
import http.client
import json

from service import PORT, call, new_curator, running, sign_in


def guess(token, address):
    change = json.dumps({"old_password": "a wrong guess", "new_password": "the thief's own"})
    with contextlib.closing(http.client.HTTPConnection("127.0.0.1", PORT, source_address=(address, 0))) as connection:
        connection.request("PUT", "/password", change, {"Authorization": f"Bearer {token}"})
        return connection.getresponse().status


def steal(name):
    """Returns a new curator's token, once it has used up its guesses."""
    token = new_curator(name)
    with concurrent.futures.ThreadPoolExecutor(4) as pool:
        statuses = set(pool.map(lambda n: guess(token, f"127.{n}.0.1"), range(1, 31)))
    assert statuses == {403, 429}, statuses
    return token


with running():
    cora, carl, cleo = steal("cora"), steal("carl"), steal("cleo")

    call(sign_in("cora"), "PUT", "/password", {"old_password": "cora's password", "new_password": "only she knows"})
    call(carl, "DELETE", "/session", status=204)
    admin = sign_in("admin")
    [account] = [account for account in call(admin, "GET", "/accounts")["items"] if account["name"] == "cleo"]
    call(admin, "DELETE", f"/accounts/{account['id']}", status=204)

    for token in [cora, carl, cleo]:
        call(token, "GET", "/museums", status=401)
