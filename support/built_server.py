"""Runs the built server for a script in test/, and calls it as its first partner."""
import contextlib
import json
import os
import shutil
import subprocess
import time
import urllib.request
import uuid

URL = os.environ["URL"]
browser = urllib.request.build_opener(
    urllib.request.ProxyHandler({}), urllib.request.HTTPCookieProcessor()
)


def call(name, **arguments):
    headers = {
        "content-type": "application/json",
        "origin": URL,
        "idempotency-key": str(uuid.uuid4()),
    }
    request = urllib.request.Request(f"{URL}/_calls/{name}", json.dumps(arguments).encode(), headers)
    with browser.open(request, timeout=60) as reply:
        return json.loads(reply.read() or "null")


def wait_for_server():
    for _ in range(300):
        try:
            return browser.open(f"{URL}/healthz", timeout=5).close()
        except OSError:
            time.sleep(0.1)
    raise SystemExit("The server didn't start.")


@contextlib.contextmanager
def signed_in(email="pat@example.com"):
    settings = {**os.environ, "ADMIN_EMAIL": email, "ADMIN_PASSWORD": "a-password"}
    server = subprocess.Popen([os.environ["PROGRAM"]], env=settings, stderr=subprocess.DEVNULL)
    try:
        wait_for_server()
        call("account/sign_in", email=email, password="a-password")
        yield
    finally:
        server.terminate()
        server.wait()


def read_book():
    projects = call("projects/list")
    return {
        "projects": {it["name"]: it for it in projects},
        "histories": {it["name"]: call("history/list", id=it["id"]) for it in projects},
        "results": {it["name"]: it for it in call("results/get", year=None)["leads"]},
    }


def copy_data(source, target):
    """Copies the book in one folder's data/ to another, which mustn't have a data/ yet."""
    (target / "data").mkdir(mode=0o700)
    for path in (source / "data").glob("state.*"):
        if path.name != "state.room":  # That only reserves space on the disk.
            shutil.copyfile(path, target / "data" / path.name)
