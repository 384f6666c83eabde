"""Starts and calls the built server, for the scripts beside it."""
import http.client
import json
import os
import subprocess
import time
from contextlib import contextmanager
from datetime import datetime, timedelta, timezone

ADMIN = "the-admin-token-for-this-script"
FIRST_DAY = datetime(2026, 12, 1, tzinfo=timezone(timedelta(hours=7)))


def send(token, method, path, body=None):
    connection = http.client.HTTPConnection("127.0.0.1", int(os.environ["PORT"]), timeout=60)
    headers = {"Authorization": f"Bearer {token}", "Content-Type": "application/json"}
    connection.request(method, path, body and json.dumps(body), headers)
    reply = connection.getresponse()
    text = reply.read()
    connection.close()
    return reply.status, json.loads(text) if text else None


def call(token, method, path, body=None):
    status, reply = send(token, method, path, body)
    assert status < 300, (method, path, status, reply)
    return reply


def add_rider():
    """Returns her token."""
    account = call(ADMIN, "POST", "/accounts", {"name": "Ani", "role": "rider"})
    return call(ADMIN, "POST", f"/accounts/{account['id']}/token")["token"]


@contextmanager
def server():
    process = subprocess.Popen([os.environ["PROGRAM"]], env={**os.environ, "ADMIN_TOKEN": ADMIN})
    try:
        for _ in range(300):
            try:
                call(ADMIN, "GET", "/districts")
                break
            except ConnectionError:
                time.sleep(0.1)
        yield
    finally:
        process.terminate()
        process.wait()


def at(day, minute):
    return (FIRST_DAY + timedelta(days=day, minutes=minute)).isoformat()


def date(day):
    return at(day, 0)[:10]
