#!/usr/bin/env python3
"""Runs two copies of the built server on one database. The second has only 384 MB.

The largest catalogs and bodies go through the routes for operations, reports and limits. Then
changes race each other, reports, and the removal of a reviewer, across the two copies.

Each check begins with `start_with`, so it can be run alone or in any order.
"""
import json
import os
import subprocess
import sys
import time
import urllib.error
import urllib.request
from concurrent.futures import FIRST_COMPLETED, ThreadPoolExecutor, wait
from contextlib import contextmanager

TOKEN = "a token that's only for this test"
PORTS = [int(os.environ["PORT"]), int(os.environ["PORT"]) + 1]
OPERATIONS, CALLS, ATTEMPTS, LONGEST_MS = 2000, 20000, 1000, 30 * 24 * 3600 * 1000
NAMES = [f"{at:04}".rjust(80, "x") for at in range(OPERATIONS)]

if hasattr(sys, "set_int_max_str_digits"):
    sys.set_int_max_str_digits(0)


# Requests


def send(*request, **options):
    return exchange(*request, **options)[:2]


def exchange(method, path, body=None, port=PORTS[0], headers={}, token=TOKEN):
    request = urllib.request.Request(
        f"http://127.0.0.1:{port}{path}",
        data=None if body is None else json.dumps(body).encode(),
        headers={"authorization": f"Bearer {token}", "content-type": "application/json", **headers},
        method=method,
    )
    began = time.monotonic()
    try:
        reply = urllib.request.urlopen(request, timeout=60)
    except urllib.error.HTTPError as refusal:
        reply = refusal
    text = reply.read()
    print(f"{method} {path[:24]} {reply.status} {len(text)} bytes {time.monotonic() - began:.2f} s")
    return reply.status, json.loads(text) if text.startswith(b"{") else None, reply.headers


def if_unchanged(path, port=PORTS[0]):
    return {"if-match": exchange("GET", path, port=port)[2]["etag"]}


def get(path):
    status, body = send("GET", path)
    assert status == 200, (path, status, body)
    return body


def declare(operations):
    status, body = send("POST", "/changes", {"put": operations})
    assert status == 204, (status, body)


def in_ten_seconds(*request, **options):
    began = time.monotonic()
    reply = send(*request, port=PORTS[1], **options)
    assert time.monotonic() - began < 10, request[:2]
    return reply


def rename(name, to, headers={}):
    assert in_ten_seconds("POST", f"/operations/{name}/rename", {"to": to}, headers=headers)[0] == 204


def stored_names():
    page = get("/operations")
    names = [item["name"] for item in page["items"]]
    while page.get("next"):
        page = get(f"/operations?after={page['next']}")
        names += [item["name"] for item in page["items"]]
    return names


def start_with(operations):
    """Replaces the whole catalog with these operations."""
    others = [name for name in stored_names() if name not in operations]
    status, body = send("POST", "/changes", {"put": operations, "remove": others})
    assert status == 204, (status, body)


@contextmanager
def lowest_limits_on(names):
    for name in names:
        assert send("PUT", f"/limits/{name}", {"max_runs": 1, "max_wait_ms": 1, "max_busy_ms": 1})[0] == 204
    yield
    for name in names:
        assert send("DELETE", f"/limits/{name}")[0] == 204


# Catalogs


def call(to, attempts=1, key="forward"):
    return {"to": to, "timeout_ms": LONGEST_MS, "attempts": attempts, "backoff_ms": LONGEST_MS, "key": key}


def operation(calls, moves_money=False):
    return {"moves_money": moves_money, "work_ms": LONGEST_MS, "steps": [[made] for made in calls]}


def chain(width, attempts, key):
    """Each operation calls the next `width` times, and the last one moves money."""
    callers = {name: operation([call(to, attempts, key)] * width) for name, to in zip(NAMES, NAMES[1:])}
    return {**callers, NAMES[-1]: operation([], moves_money=True)}


def flood():
    return chain(10, ATTEMPTS, "forward")


def braid(top_attempts):
    """Each operation calls the next ten, so no two calls can be counted as one."""
    def calls_of(at):
        return [call(to, ATTEMPTS if at else top_attempts) for to in NAMES[at + 1:at + 11]]

    return {name: operation(calls_of(at)) for at, name in enumerate(NAMES)}


# The largest catalogs and bodies


def deepest_flood():
    operations = flood()
    start_with(operations)
    runs = [(10 * ATTEMPTS) ** depth for depth in range(OPERATIONS)]
    top = get(f"/estimates/{NAMES[0]}")
    assert [int(reached["runs"]) for reached in top["chain"]] == runs
    assert int(top["total_calls"]) == sum(runs) - 1
    assert get("/estimates")["items"][0]["total_calls"] == top["total_calls"]
    assert get("/findings/timeouts")["total"] == 10 * (OPERATIONS - 2)
    assert get(f"/operations/{NAMES[0]}") == operations[NAMES[0]]
    assert len(get("/operations")["items"]) == 100

    assert send("PUT", "/operations/extra", operation([]))[1]["code"] == "too_large"
    assert send("PUT", f"/operations/{NAMES[0]}", operation([call(NAMES[1])] * 21))[1]["code"] == "too_large"
    assert send("DELETE", f"/operations/{NAMES[1]}")[1]["code"] == "undeclared_callee"

    with ThreadPoolExecutor(8) as pool:
        assert all(found == top for found in pool.map(get, [f"/estimates/{NAMES[0]}"] * 8))


def longest_circle():
    start_with(flood())
    declare({NAMES[-1]: operation([call(NAMES[0])] * 10, moves_money=True)})
    assert get("/findings/circles")["items"] == [{"members": NAMES}]
    assert {reached["runs"] for reached in get(f"/estimates/{NAMES[0]}")["chain"]} == {"unbounded"}


def most_circles():
    """Each pair is a circle, and calls the next pair, so a search that strays would be quadratic."""
    def calls_of(at):
        return [call(NAMES[at ^ 1])] + ([call(NAMES[at + 2])] * 9 if at + 2 < OPERATIONS else [])

    start_with({name: operation(calls_of(at)) for at, name in enumerate(NAMES)})
    last = get(f"/findings/circles?offset={OPERATIONS // 2 - 1}")
    assert last == {"total": OPERATIONS // 2, "items": [{"members": NAMES[-2:]}]}


def longest_unsafe_circles():
    """The key is lost on the longest circle, on the way into it, and at the end of the way out."""
    def refused_route(operations):
        status, refusal = send("POST", "/changes", {"put": {**chain(10, 1, "forward"), **operations}})
        assert status == 409 and "circle" in refusal["error"], (status, refusal)
        return [refusal["route"][0]["from"]] + [link["call"]["to"] for link in refusal["route"]]

    start_with(chain(10, 1, "forward"))
    assert refused_route({NAMES[-1]: operation([call(NAMES[0], key="new")] * 10, True)}) == NAMES[-1:] + NAMES * 2
    assert refused_route({
        NAMES[0]: operation([call(NAMES[1], key="drop")] * 10),
        NAMES[-2]: operation([call(NAMES[1]), call(NAMES[-1])] * 10),
    }) == NAMES[:-1] + NAMES[1:]
    assert refused_route({
        NAMES[0]: operation([call(NAMES[0]), call(NAMES[1])] * 10),
        NAMES[-2]: operation([call(NAMES[-1], key="new")] * 10),
    }) == NAMES[:1] + NAMES


def most_callers():
    """The catalog is full, and every call in it is to the operation that's renamed."""
    def star(hub):
        return {name: operation([call(hub, ATTEMPTS)] * 10, name == hub) for name in [hub] + NAMES[1:]}

    to = "z" * 80
    start_with(star(NAMES[0]))
    rename(NAMES[0], to, if_unchanged(f"/operations/{NAMES[0]}"))
    assert get("/findings/timeouts")["total"] == CALLS
    assert all(get(f"/operations/{name}") == star(to)[name] for name in [NAMES[1], NAMES[-1], to])
    rename(to, NAMES[0])


def most_limits():
    """The deepest operations are far over their limits, so each figure is needed before and after."""
    def runs_from_top(top_attempts):
        runs = [1]
        for at in range(1, OPERATIONS):
            callers = range(max(at - 10, 0), at)
            runs.append(sum(runs[caller] * (ATTEMPTS if caller else top_attempts) for caller in callers))
        return runs[-100:]

    top = f"/operations/{NAMES[0]}"
    start_with(braid(3))
    with lowest_limits_on(NAMES[-100:]):
        assert send("PUT", f"/limits/{NAMES[0]}", {"max_runs": 1})[1]["code"] == "too_large"

        assert in_ten_seconds("POST", "/changes", {"put": braid(2)})[0] == 204
        status, refusal = in_ten_seconds("PUT", top, braid(3)[NAMES[0]])
        assert status == 409 and refusal["total"] == 100, (status, refusal)
        assert [int(item["figure"]) for item in refusal["broken"]] == runs_from_top(3)[:10]
        assert [int(item["was"]) for item in refusal["broken"]] == runs_from_top(2)[:10]

        status, listed = in_ten_seconds("GET", "/limits")
        assert listed["total"] == 300
        assert [int(item["figure"]) for item in listed["items"][::3]] == runs_from_top(2)[:34]
        with ThreadPoolExecutor(16) as pool:
            reports = pool.map(lambda _: send("GET", "/limits", port=PORTS[1]), range(16))
            assert send("PUT", top, braid(3)[NAMES[0]], PORTS[1]) == (409, refusal)
            assert list(reports) == [(200, listed)] * 16

        rename(NAMES[-100], "0")
        moved = [{**item, "operation": "0"} for item in listed["items"][:3]]
        assert get("/limits") == {"total": 300, "items": moved + listed["items"][3:]}
        rename("0", NAMES[-100])

        status, shown = in_ten_seconds("GET", f"/limits/{NAMES[-1]}")
        assert [link["from"] for link in shown["items"][0]["route"]] == NAMES[:-1]

        status, refusal = in_ten_seconds("PUT", f"/operations/{NAMES[-1]}", operation([call(NAMES[0])]))
        assert refusal["total"] == 300 and [item["circle"] for item in refusal["broken"]] == [NAMES] * 10

        status, refusal = in_ten_seconds("POST", "/changes", {"put": flood()})
        assert int(refusal["broken"][0]["figure"]) == (10 * ATTEMPTS) ** (OPERATIONS - 100)


def longest_lost_key():
    start_with(chain(10, 1, "drop"))
    lost = get("/findings/lost-keys")
    assert lost["total"] == 10 * (OPERATIONS - 1) and lost["items"][0]["path_to_money"] == NAMES

    status, refusal = send("PUT", f"/operations/{NAMES[0]}", operation([call(NAMES[1], 2)]))
    assert status == 409 and [link["from"] for link in refusal["route"]] == NAMES[:-1]


def widest_operation():
    hub = operation([call(NAMES[1 + at % (OPERATIONS - 1)], ATTEMPTS) for at in range(CALLS)])
    start_with({NAMES[0]: hub, **{name: operation([], moves_money=True) for name in NAMES[1:]}})
    path = f"/operations/{NAMES[0]}"
    condition = if_unchanged(path, PORTS[1])
    assert send("PUT", path, {**hub, "steps": hub["steps"][:-1]}, headers=condition)[0] == 204
    assert send("PUT", path, hub, headers=condition)[0] == send("DELETE", path, headers=condition)[0] == 412
    assert send("PUT", path + "?" + "a&" * 15_000, {})[1]["field"] == "a"
    assert send("PUT", path, hub)[0] == 204
    assert get(path) == hub
    assert int(get(f"/estimates/{NAMES[0]}")["total_calls"]) == CALLS * ATTEMPTS

    status, _ = send("POST", "/changes", {"remove": NAMES})
    assert status == 204 and get("/estimates")["total"] == 0


def fullest_bodies():
    """Small items fill a body with far more than a catalog can hold."""
    start_with({})
    tiny = {"to": "a", "timeout_ms": 1, "attempts": 1, "key": "new"}
    leaf = {"moves_money": False, "work_ms": 0, "steps": []}
    for change in [{"a": operation([tiny] * 135_000)}, {f"{at}": leaf for at in range(135_000)}]:
        assert send("POST", "/changes", {"put": change})[1]["code"] == "too_large"
    assert send("POST", "/changes", {"put": {"a": operation([{}] * 1_300_000)}})[0] == 400

    declare({"a": leaf})
    assert send("POST", "/changes", {"remove": ["a"] * 1_600_000})[0] == 204


# Races


def many_writers():
    """The catalog is full, so each holds the lock for as long as any small change can."""
    def rewrite(at):
        return send("PUT", f"/operations/{NAMES[at]}", operation([call(NAMES[at + 1], 2)] * 10), PORTS[at % 2])[0]

    start_with(flood())
    with ThreadPoolExecutor(40) as pool:
        assert list(pool.map(rewrite, range(40))) == [204] * 40


def many_readers():
    """The small copy couldn't hold a catalog for each of these reports at once."""
    start_with(flood())
    path = "/estimates?limit=1"
    report = get(path)
    with ThreadPoolExecutor(100) as pool:
        replies = pool.map(lambda _: send("GET", path, port=PORTS[1]), range(100))
        changes = [send("POST", "/changes", {}, PORTS[1])[0] for _ in range(5)]
        failures = [reply[0] for reply in replies if reply != (200, report)]
    assert changes == [204] * 5 and not failures, (changes, failures)


def rename_behind_a_removed_reviewer():
    """The reviewer's slow reports are still waiting on one copy when the other removes the account."""
    start_with(braid(2))
    with lowest_limits_on(NAMES[-100:]):
        account = f"/accounts/{send('POST', '/accounts', {'name': 'eve', 'role': 'reviewer'})[1]['id']}"
        token = send("POST", f"{account}/token")[1]["token"]
        before = get("/limits")
        with ThreadPoolExecutor(30) as pool:
            reports = [pool.submit(send, "GET", "/limits", token=token) for _ in range(30)]
            wait(reports, return_when=FIRST_COMPLETED)
            assert send("DELETE", account, port=PORTS[1])[0] == 204
            rename(NAMES[-100], "0")
        replies = [report.result() for report in reports]
        assert {status for status, _ in replies} == {200, 401}
        assert all(body == before for status, body in replies if status == 200)
        rename("0", NAMES[-100])


def race_between_copies():
    """Each copy gets a change that's only unsafe along with the other's."""
    changes = [
        ("/operations/app", operation([call("gateway", 3)]), PORTS[0]),
        ("/operations/gateway", operation([call("bank", key="drop")]), PORTS[1]),
    ]
    for _ in range(10):
        start_with({"app": operation([call("gateway")]), "gateway": operation([call("bank")]), "bank": operation([], True)})
        with ThreadPoolExecutor(2) as pool:
            assert sorted(pool.map(lambda change: send("PUT", *change)[0], changes)) == [204, 409]


def edits_with_one_tag():
    def edit(at):
        return send("PUT", "/operations/fee", {**operation([]), "work_ms": at}, PORTS[at % 2], condition)[0]

    for _ in range(10):
        start_with({"fee": operation([])})
        condition = if_unchanged("/operations/fee")
        with ThreadPoolExecutor(4) as pool:
            statuses = list(pool.map(edit, range(4)))
        assert sorted(statuses) == [204, 412, 412, 412] and get("/operations/fee")["work_ms"] == statuses.index(204)


def read_during_changes():
    """One copy swaps two catalogs while the other reports. A mix would have neither's figures."""
    def catalog(n):
        return {"app": {**operation([call("bank", n)]), "work_ms": n}, "bank": {**operation([], True), "work_ms": n}}

    reports = []
    for n in [2, 1]:
        start_with(catalog(n))
        reports.append(get("/estimates/app"))

    with ThreadPoolExecutor(5) as pool:
        changing = pool.submit(lambda: [declare(catalog(1 + at % 2)) for at in range(100)])
        for status, report in pool.map(lambda _: send("GET", "/estimates/app", port=PORTS[1]), range(400)):
            assert status == 200 and report in reports, report
        changing.result()


# Running them


def wait_for(port):
    for _ in range(600):
        try:
            if send("GET", "/healthz", port=port)[0] == 200:
                return
        except OSError:
            pass
        time.sleep(0.1)
    sys.exit("the server didn't start")


servers = [
    subprocess.Popen([os.environ["PROGRAM"]], env={**os.environ, "PORT": str(port), "ADMIN_TOKEN": TOKEN, **limits})
    for port, limits in zip(PORTS, [{}, {"STET_MEMORY": "384M"}])
]
try:
    for port in PORTS:
        wait_for(port)
    deepest_flood()
    longest_circle()
    most_circles()
    longest_unsafe_circles()
    most_callers()
    most_limits()
    longest_lost_key()
    widest_operation()
    fullest_bodies()
    many_writers()
    many_readers()
    rename_behind_a_removed_reviewer()
    race_between_copies()
    edits_with_one_tag()
    read_during_changes()
finally:
    for server in servers:
        server.terminate()
        server.wait()
