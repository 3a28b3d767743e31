"""Runs the built server for the scripts beside this file, and calls it."""
import http.client
import json
import os
import re
import resource
import subprocess
import time
from concurrent.futures import ThreadPoolExecutor
from contextlib import contextmanager

PORT = int(os.environ["PORT"])
LOGIN = {"name": "ann", "password": "a long password"}
server = token = None


def size_in_readme():
    with open(os.path.join(os.path.dirname(__file__), "..", "README.md")) as readme:
        advice = re.search(r"(\d+) MB \(STET_MEMORY\) and ([\d,]+) open files", readme.read())
    return {"megabytes": int(advice[1]), "files": int(advice[2].replace(",", ""))}


def start():
    global server
    settings = {"ADMIN_NAME": LOGIN["name"], "ADMIN_PASSWORD": LOGIN["password"]}
    server = subprocess.Popen(
        [os.environ["PROGRAM"]], env=os.environ | settings, stdout=subprocess.PIPE
    )
    assert server.stdout.readline(), "the server didn't start"


def crash_and_restart():
    server.kill()
    server.wait()
    start()


@contextmanager
def serving(megabytes=None, files=None):
    global token
    if megabytes:
        os.environ["STET_MEMORY"] = f"{megabytes}M"
    most_files = files or resource.getrlimit(resource.RLIMIT_NOFILE)[1]
    resource.setrlimit(resource.RLIMIT_NOFILE, (min(most_files, 8192), most_files))
    start()
    try:
        token = log_in()
        yield
        server.terminate()
        assert server.wait(30) == 0, "the server didn't stop cleanly"
    finally:
        server.kill()


def at_once(count, work, items):
    with ThreadPoolExecutor(count) as callers:
        return list(callers.map(work, items))


def wait_until(is_done, why, seconds=300):
    deadline = time.monotonic() + seconds
    while not is_done():
        assert time.monotonic() < deadline, why
        time.sleep(0.02)


def send(method, path, body=None, key=None, headers={}):
    """Calls as the holder of this key, or else as the operator."""
    connection = http.client.HTTPConnection("127.0.0.1", PORT, timeout=60)
    signed = {"Authorization": f"Bearer {key or token}"} if key or token else {}
    text = None if body is None else json.dumps(body, indent=2)
    connection.request(method, path, text, {"Content-Type": "application/json"} | signed | headers)
    return connection.getresponse()


def call(method, path, body=None, status=200, key=None):
    reply = send(method, path, body, key)
    text = reply.read()
    assert reply.status == status, (method, path, reply.status, text[:200])
    return json.loads(text) if text else None


def log_in():
    return call("POST", "/login", LOGIN)["token"]


def upload(network, status=202):
    return call("PUT", "/topology", network, status)


def is_planning():
    return call("GET", "/topology/status")["recomputing"]


def await_plan():
    wait_until(lambda: not is_planning(), "the plan never came", 180)


def plan(network):
    """Uploads a large network, and gives its links' ids once it's in use."""
    upload(network)
    await_plan()
    return [link["id"] for link in network["links"]]


def new_key(router):
    return call("POST", f"/routers/{router}/keys", {"label": "agent"}, status=201)["key"]


def keys_for(routers):
    return {router: new_key(router) for router in routers}


def report(failure, key=None, status=204):
    """A failure is a kind and a name, as in "link/r0-r1"."""
    call("PUT", f"/failures/{failure}", status=status, key=key)


def clear(failure, key=None, status=204):
    call("DELETE", f"/failures/{failure}", status=status, key=key)


def report_links(links, monitors=50):
    at_once(monitors, lambda link: report(f"link/{link}"), links)


def current_table(router):
    return call("GET", f"/routers/{router}/repairs")


class Stream:
    """A router's stream. Unless it's resuming, it has read its `first` table once it's open."""

    def __init__(self, router, key=None, resuming=None):
        headers = {"Last-Event-ID": resuming.last_id} if resuming else {}
        self.reply = send("GET", f"/routers/{router}/repairs/stream", key=key, headers=headers)
        self.first = None if resuming else self.next_table()

    def next_table(self):
        fields = {}
        while (line := self.reply.readline()) != b"\n" or "data" not in fields:
            assert line, "the stream ended"
            name, _, value = line.decode().strip().partition(": ")
            fields[name] = value
        self.last_id = fields["id"]
        return json.loads(fields["data"])

    def close(self):
        self.reply.close()


def agents_streams(routers):
    return [Stream(router, new_key(router)) for router in routers]
