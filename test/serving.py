"""Starts the built server for the scripts in this folder, and calls it."""
import json
import os
import subprocess
import time
import urllib.error
import urllib.request
from contextlib import contextmanager

TOKEN = "the-admin-token-for-this-script"
PORT = int(os.environ["PORT"])


def send(method, path, body=None):
    headers = {"authorization": f"Bearer {TOKEN}", "content-type": "application/json"}
    data = None if body is None else json.dumps(body, ensure_ascii=False).encode()
    request = urllib.request.Request(os.environ["URL"] + path, data, headers, method=method)
    try:
        reply = urllib.request.urlopen(request, timeout=60)
    except urllib.error.HTTPError as refusal:
        reply = refusal
    return reply.status, json.loads(reply.read() or "null")


def call(method, path, body=None):
    started = time.monotonic()
    status, reply = send(method, path, body)
    print(f"{time.monotonic() - started:6.2f} s  {status} {method} {path}", flush=True)
    assert status < 300, reply
    return reply


def promptly(method, path, body=None):
    started = time.monotonic()
    reply = call(method, path, body)
    assert time.monotonic() - started < 10
    return reply


def run_sql(statements):
    return subprocess.run(["psql", "-qAt", "-v", "ON_ERROR_STOP=1", os.environ["DATABASE_URL"]],
                          input=statements, stdout=subprocess.PIPE, text=True, check=True).stdout.strip()


@contextmanager
def running(port):
    server = subprocess.Popen([os.environ["PROGRAM"]], env={**os.environ, "ADMIN_TOKEN": TOKEN, "PORT": str(port)})
    try:
        yield
    finally:
        server.terminate()
        server.wait()


def wait_for_server(port):
    for _ in range(600):
        try:
            return urllib.request.urlopen(f"http://127.0.0.1:{port}/healthz")
        except OSError:
            time.sleep(0.1)
    raise SystemExit("the server didn't start")
