"""Runs the built server for the scripts beside this file, and checks its answers independently."""
import heapq
import http.client
import json
import os
import re
import resource
import subprocess
import time
from contextlib import contextmanager

from networks import NAMES

PORT = int(os.environ["PORT"])
LOGIN = {"name": "ann", "password": "a long password"}
server = token = None


def size_in_readme():
    with open(os.path.join(os.path.dirname(__file__), "..", "README.md")) as readme:
        advice = re.search(r"(\d+) MB \(STET_MEMORY\) and ([\d,]+) open files", readme.read())
    return {"megabytes": int(advice[1]), "files": int(advice[2].replace(",", ""))}


def start():
    global server
    settings = {"ADMIN_NAME": LOGIN["name"], "ADMIN_PASSWORD": LOGIN["password"]}
    server = subprocess.Popen(
        [os.environ["PROGRAM"]], env=os.environ | settings, stdout=subprocess.PIPE
    )
    assert server.stdout.readline(), "the server didn't start"


def crash_and_restart():
    server.kill()
    server.wait()
    start()


@contextmanager
def serving(megabytes=None, files=None):
    global token
    if megabytes:
        os.environ["STET_MEMORY"] = f"{megabytes}M"
    most_files = files or resource.getrlimit(resource.RLIMIT_NOFILE)[1]
    resource.setrlimit(resource.RLIMIT_NOFILE, (min(most_files, 8192), most_files))
    start()
    try:
        token = call("POST", "/login", LOGIN)["token"]
        yield
        server.terminate()
        assert server.wait(30) == 0, "the server didn't stop cleanly"
    finally:
        server.kill()


def send(method, path, body=None, headers={}):
    connection = http.client.HTTPConnection("127.0.0.1", PORT, timeout=60)
    signed = {"Authorization": f"Bearer {token}"} if token else {}
    text = None if body is None else json.dumps(body, indent=2)
    connection.request(method, path, text, {"Content-Type": "application/json"} | signed | headers)
    return connection.getresponse()


def call(method, path, body=None, status=200, key=None):
    reply = send(method, path, body, {"Authorization": f"Bearer {key}"} if key else {})
    text = reply.read()
    assert reply.status == status, (method, path, reply.status, text[:200])
    return json.loads(text) if text else None


def next_event(stream):
    fields = {}
    while (line := stream.readline()) != b"\n" or "data" not in fields:
        assert line, "the stream ended"
        name, _, value = line.decode().strip().partition(": ")
        fields[name] = value
    return fields["id"], json.loads(fields["data"])


def await_plan():
    deadline = time.monotonic() + 180
    while call("GET", "/topology/status")["recomputing"]:
        assert time.monotonic() < deadline, "the plan never came"
        time.sleep(0.02)


def plan(network):
    """Uploads a large network, and gives its links' ids once it's in use."""
    call("PUT", "/topology", network, status=202)
    await_plan()
    return [link["id"] for link in network["links"]]


def search(links, origin, failed):
    """Gives each router's distance from origin, and whether all of its shortest paths are intact."""
    ways = {name: [] for name in NAMES}
    for link in links:
        ways[link["from"]].append((link["to"], link))
        ways[link["to"]].append((link["from"], link))

    found, waiting = {}, [(0, origin not in failed, origin)]
    while waiting:
        distance, is_intact, router = heapq.heappop(waiting)  # In a tie, a broken path is first.
        if router not in found:
            found[router] = (distance, is_intact)
            for to, link in ways[router]:
                works = is_intact and to not in failed and link["id"] not in failed
                heapq.heappush(waiting, (distance + link["metric"], works, to))
    return found


def check_repairs(links, table, failed):
    assert table["repairs"], "nothing was repaired"
    searches = {}
    for repair in table["repairs"]:
        neighbor = repair["neighbor"]
        if neighbor not in searches:
            searches[neighbor] = search(links, neighbor, failed)
        assert repair["link"] not in failed and searches[neighbor][repair["destination"]][1], repair
