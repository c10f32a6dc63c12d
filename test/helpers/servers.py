"""Runs two copies of the built server on one database, and sends them requests as the admin."""
import json
import os
import subprocess
import time
import urllib.error
import urllib.request
import uuid
from concurrent.futures import ThreadPoolExecutor
from contextlib import contextmanager
from decimal import Decimal
from pathlib import Path

LOG = Path("servers.log")
TOKEN = uuid.uuid4().hex
PORTS = [int(os.environ["PORT"]), int(os.environ["PORT"]) + 1]
OPENER = urllib.request.build_opener(urllib.request.ProxyHandler({}))


@contextmanager
def serving():
    with LOG.open("a") as log:
        settings = [{**os.environ, "ADMIN_TOKEN": TOKEN, "PORT": str(port)} for port in PORTS]
        servers = [subprocess.Popen([os.environ["PROGRAM"]], env=env, stderr=log) for env in settings]
        try:
            wait_until(lambda: is_up(0) and is_up(1))
            yield
            assert "deadlock" not in LOG.read_text()
        except Exception:
            print(LOG.read_text()[-4000:])
            raise
        finally:
            for server in servers:
                server.terminate()
                server.wait()


def is_up(server):
    try:
        return call("GET", "/policy", server=server)
    except urllib.error.URLError:
        return False


def call(method, path, body=None, server=0):
    """Returns the reply's JSON, and raises unless its status is 2xx."""
    request = urllib.request.Request(
        f"http://127.0.0.1:{PORTS[server % 2]}{path}",
        method=method,
        data=None if body is None else json.dumps(body).encode(),
        headers={
            "authorization": f"Bearer {TOKEN}",
            "content-type": "application/json",
            "idempotency-key": uuid.uuid4().hex,
        },
    )
    with OPENER.open(request, timeout=60) as reply:
        return json.loads(reply.read() or "null", parse_float=Decimal)


def attempt(path, server, body=None):
    """Posts, and returns "ok" or the code of the 409."""
    try:
        call("POST", path, body, server)
        return "ok"
    except urllib.error.HTTPError as refusal:
        if refusal.code != 409:
            raise
        return json.load(refusal)["code"]


def read_list(path, filters=""):
    """Returns the rows of every page."""
    rows, after = [], ""
    while after is not None:
        page = call("GET", f"{path}?{filters}&limit=100&after={after}")
        rows += page["items"]
        after = page.get("next")
    return rows


def wait_until(condition):
    for _ in range(600):
        if condition():
            return
        time.sleep(0.1)
    raise TimeoutError


def at_once(action, count):
    with ThreadPoolExecutor(8) as pool:
        return list(pool.map(action, range(count)))
