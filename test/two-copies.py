#!/usr/bin/env python3
"""Runs two copies of the built server on one database, and races them to fill the largest ticket."""
import json, os, re, subprocess, time, urllib.error, urllib.request
from concurrent.futures import ThreadPoolExecutor

MECHANIC = "a-mechanics-token-for-this-script"
PORTS = [int(os.environ["PORT"]) + copy for copy in range(2)]
SETTINGS = {
    "MECHANIC_TOKENS": f"max:{MECHANIC}",
    "SMTP": "log",
    "MAIL_FROM": "shop@example.com",
    "SHOP_URL": "https://shop.example.com/repairs",
    "STORAGE_CENTS_PER_DAY": "200",
}


def call(method, path, body=None, token=MECHANIC, copy=0):
    headers = {"content-type": "application/json"}
    if token:
        headers["authorization"] = f"Bearer {token}"
    data = None if body is None else json.dumps(body).encode()
    request = urllib.request.Request(f"http://127.0.0.1:{PORTS[copy]}{path}", data, headers, method=method)
    try:
        reply = urllib.request.urlopen(request, timeout=60)
    except urllib.error.HTTPError as refusal:
        reply = refusal
    return reply.status, json.loads(reply.read() or "null")


def ok(*arguments, **options):
    status, reply = call(*arguments, **options)
    assert status < 300, (status, reply)
    return reply


def logged(pattern):
    for _ in range(300):
        with open("log") as log:
            if found := re.search(pattern, log.read()):
                return found
        time.sleep(0.1)
    raise AssertionError(f"nothing like {pattern} was logged")


def play():
    new = {"email": "ann@example.com", "bike": "🚲" * 200, "problem": "🔧" * 4000}
    path = f"/tickets/{ok('POST', '/tickets', new)['id']}"
    ok("POST", f"{path}/lines", {"kind": "labor", "description": "Service", "unit_cents": 10_000})
    ok("POST", f"{path}/quote")

    ok("POST", "/codes", {"email": "ann@example.com"}, token=None)
    code = logged(r"Your code is ([\w-]+)")[1]
    ann = ok("POST", "/session", {"email": "ann@example.com", "code": code}, token=None, copy=1)["token"]
    ok("POST", f"{path}/approve", {"total_cents": 10_000}, token=ann)
    for work in ["wait-for-parts", "receive-parts", "start"]:
        ok("POST", f"{path}/{work}")

    part = {"kind": "part", "description": "🔩" * 200, "quantity": 50, "unit_cents": 100_000_000}
    with ThreadPoolExecutor(8) as pool:
        statuses = list(pool.map(lambda i: call("POST", f"{path}/lines", part, copy=i % 2)[0], range(205)))
    assert sorted(statuses) == [201] * 199 + [409] * 6, statuses

    total = 10_000 + 199 * 5_000_000_000
    ticket = ok("GET", path, token=ann, copy=1)
    assert ticket["status"] == "paused" and len(ticket["lines"]) == 200
    assert ticket["estimate_cents"] == sum(line["total_cents"] for line in ticket["lines"]) == total
    logged(r"Please approve 9,950,000,100\.00")

    with ThreadPoolExecutor(8) as pool:
        approve = lambda i: call("POST", f"{path}/approve", {"total_cents": total}, token=ann, copy=i % 2)[0]
        statuses = list(pool.map(approve, range(8)))
    assert sorted(statuses) == [200] + [409] * 7, statuses

    ok("POST", f"{path}/start")
    ticket = ok("POST", f"{path}/finish")
    assert [approval["total_cents"] for approval in ticket["approvals"]] == [10_000, total]


servers = []
try:
    for port in PORTS:
        settings = {**os.environ, **SETTINGS, "PORT": str(port)}
        server = subprocess.Popen([os.environ["PROGRAM"]], env=settings, stdout=subprocess.PIPE, stderr=open("log", "a"))
        servers.append(server)
        assert server.stdout.readline().startswith(b"ready"), open("log").read()
    play()
finally:
    for server in servers:
        server.terminate()
        server.wait()
