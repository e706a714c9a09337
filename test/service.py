"""Starts the built program for a script, and calls it."""
import contextlib
import decimal
import json
import os
import secrets
import subprocess
import time
import urllib.error
import urllib.request

MANAGER = secrets.token_hex(16)


def call(token, method, path, body=None):
    """Returns the reply's status and its JSON."""
    request = urllib.request.Request(
        os.environ["URL"] + path,
        method=method,
        data=None if body is None else json.dumps(body).encode(),
        headers={"authorization": f"Bearer {token}", "content-type": "application/json"},
    )
    try:
        reply = urllib.request.urlopen(request, timeout=120)
    except urllib.error.HTTPError as refusal:
        reply = refusal
    with reply:
        return reply.status, json.loads(reply.read() or "null", parse_float=decimal.Decimal)


def must(token, method, path, body=None):
    status, reply = call(token, method, path, body)
    assert status < 300, (method, path, status, reply)
    return reply


def new_token(account_id):
    return must(MANAGER, "POST", f"/accounts/{account_id}/token")["token"]


@contextlib.contextmanager
def running():
    with open("server.log", "w") as log:
        env = {**os.environ, "ADMIN_TOKEN": MANAGER}
        server = subprocess.Popen([os.environ["PROGRAM"]], env=env, stderr=log)
    try:
        deadline = time.monotonic() + 60
        while not is_up():
            assert server.poll() is None and time.monotonic() < deadline, open("server.log").read()
            time.sleep(0.1)
        yield
    finally:
        server.terminate()
        server.wait()


def is_up():
    try:
        return urllib.request.urlopen(os.environ["URL"] + "/healthz", timeout=5).status == 200
    except OSError:
        return False
