"""Starts the built server and calls it, for the scripts here and in slow/."""
import contextlib
import http.client
import json
import os
import socket
import subprocess
import time

PORT = int(os.environ["PORT"])


@contextlib.contextmanager
def running():
    admin = {"ADMIN_NAME": "admin", "ADMIN_PASSWORD": "admin's password"}
    server = subprocess.Popen([os.environ["PROGRAM"]], env={**os.environ, **admin})
    try:
        while True:
            assert server.poll() is None, "the server didn't start"
            with socket.socket() as probe:
                if probe.connect_ex(("127.0.0.1", PORT)) == 0:
                    break
            time.sleep(0.05)
        yield
    finally:
        server.terminate()
        server.wait()


def call(token, method, path, body=None, status=200):
    """Checks the reply's status, and returns its JSON, or its text if it's a report."""
    headers = {"Content-Type": "application/json"}
    if token:
        headers["Authorization"] = f"Bearer {token}"
    with contextlib.closing(http.client.HTTPConnection("127.0.0.1", PORT, timeout=600)) as connection:
        connection.request(method, path, None if body is None else json.dumps(body), headers)
        reply = connection.getresponse()
        text = reply.read().decode("utf-8-sig")
    assert reply.status == status, f"{method} {path}: {reply.status} {text[:300]}"
    return json.loads(text) if "json" in reply.getheader("content-type", "") else text


def sign_in(name):
    return call(None, "POST", "/session", {"name": name, "password": f"{name}'s password"})["token"]


def new_curator(name="cora"):
    """Adds a museum whose circa reaches 5 years, and returns its curator's token."""
    admin = sign_in("admin")
    museum = call(admin, "POST", "/museums", {"name": f"{name}'s museum", "circa_years": 5}, 201)
    account = {"name": name, "password": f"{name}'s password", "museum_id": museum["id"]}
    call(admin, "POST", "/accounts", account, 201)
    return sign_in(name)


def add_work(curator, title, holdings, status=200):
    details = {"accession_number": title, "title": title, "artist": "Gustav Klimt"}
    artwork = call(curator, "POST", "/artworks", details, 201)
    return call(curator, "PUT", f"/artworks/{artwork['id']}/chain", {"version": 0, "holdings": holdings}, status)
