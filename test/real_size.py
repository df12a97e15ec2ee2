#!/usr/bin/env python3
"""Runs two copies of the built server on one database: a race between them, and then the largest
cell and routine through each route."""
import http.client
import json
import os
import subprocess
import time
from concurrent.futures import ThreadPoolExecutor

ADMIN = "the-admin-token-for-this-script"
PORTS = [int(os.environ["PORT"]), int(os.environ["PORT"]) + 1]
KINDS = ["position", "tool", "input", "output"]
MOST_SLOTS, MOST_STEPS = 9999, 10_000
COSTLIEST = "\ufdfa"  # No character makes a longer key, as a test in src/names.stet shows.


def send(token, method, path, body=None, port=PORTS[0]):
    connection = http.client.HTTPConnection("127.0.0.1", port, timeout=60)
    headers = {"authorization": f"Bearer {token}", "content-type": "application/json"}
    connection.request(method, path, None if body is None else json.dumps(body), headers)
    reply = connection.getresponse()
    text = reply.read()
    connection.close()
    return reply.status, json.loads(text) if text.startswith(b"{") else None


def call(token, method, path, body=None, expect=(200, 201, 204)):
    began = time.monotonic()
    status, answer = send(token, method, path, body)
    assert status in expect, (method, path, status, answer)
    if time.monotonic() - began > 0.2:
        print(f"{time.monotonic() - began:.1f} s: {method} {path}", flush=True)
    return answer


def wait_until_up(port):
    for _ in range(300):
        try:
            if send(ADMIN, "GET", "/healthz", port=port)[0] == 200:
                return
        except OSError:
            pass
        time.sleep(0.1)
    raise TimeoutError("the server didn't start")


def sql(statement):
    subprocess.run(["psql", os.environ["DATABASE_URL"], "-qc", statement], check=True)


def add_cell(token, name, size):
    capacity = {f"{kind}s": size for kind in KINDS}
    return call(token, "POST", "/cells", {"name": name, "capacity": capacity})["id"]


def pose(x):
    return {"x": x, "y": 0, "z": 0, "rx": 0, "ry": 0, "rz": 0}


def definition(kind, name):
    details = {"position": {"pose": pose(0)}, "tool": {"offset": pose(0), "payload_kg": 1}}
    return {"kind": kind, "name": name, **details.get(kind, {})}


def move(number):
    return {"type": "move", "position": number, "motion": "linear", "speed_percent": 100}


def add_routine(token, cell, name, steps):
    return call(token, "POST", f"/cells/{cell}/routines", {"name": name, "steps": steps})["id"]


def race(token):
    """Sixteen copies, through both servers, want the ten slots of one cell."""
    source, target = add_cell(token, "race from", 16), add_cell(token, "race to", 10)
    routines = []
    for number in range(1, 17):
        slot = {"number": number, "definition": definition("position", f"P{number}")}
        call(token, "POST", f"/cells/{source}/slots", slot)
        routines.append(add_routine(token, source, f"P{number}", [move(number)]))

    def copy(id):
        return send(token, "POST", f"/routines/{id}/copies", {"cell_id": target}, PORTS[id % 2])

    with ThreadPoolExecutor(16) as pool:
        replies = list(pool.map(copy, routines))

    refusals = [answer.get("code") for status, answer in replies if status != 201]
    assert refusals == ["too_few_slots"] * 6, replies
    for answer in [answer for status, answer in replies if status == 201]:
        review = call(token, "GET", f"/routines/{answer['routine']['id']}/review")
        assert [slot["definition"]["name"] for slot in review["slots"]] == [answer["routine"]["name"]]


def fill(cell, kinds, letter):
    """Fills every slot of these kinds, with the costliest names, as if copies had added them.
    The routes would take minutes."""
    for kind in kinds:
        sql(f"""
            insert into slot (cell_id, kind, number, name_key, is_from_copy, definition)
            select {cell}, '{kind}', number, name, true,
              '{json.dumps(definition(kind, ""))}'::jsonb || jsonb_build_object('name', name)
            from generate_series(1, {MOST_SLOTS}) number,
              lateral (select repeat('{COSTLIEST}', 95) || '{letter}' || number as name) named""")


def equipment(token, source):
    """Copies the most signals into a cell where every tool and signal then waits."""
    target = add_cell(token, "unwired", MOST_SLOTS)
    fill(target, ["tool", "input"], "い")
    numbers = range(1, MOST_SLOTS + 1)
    steps = [{"type": "set_output", "output": number, "is_on": True} for number in numbers]
    original = add_routine(token, source, "every output", steps)
    copy = call(token, "POST", f"/routines/{original}/copies", {"cell_id": target})["routine"]["id"]

    review = call(token, "GET", f"/routines/{copy}/review")
    assert review["needs_confirming"] == [{"kind": "output", "number": n} for n in numbers]
    sql(f"""update slot set confirmed_by = 2, confirmed_at = now()
            where cell_id = {target} and kind = 'output' and number > 1""")
    refusal = call(token, "POST", f"/routines/{copy}/release", expect=[409])
    assert refusal["code"] == "unconfirmed_equipment"
    checked = review["slots"][0]["definition"]
    call(token, "POST", f"/cells/{target}/slots/output/1/confirmation", checked)
    call(token, "POST", f"/routines/{copy}/release")


def fill_positions(cell, name, x):
    """Gives every position the same name. `x` is SQL, which may use the position's number."""
    sql(f"""
        insert into slot (cell_id, kind, number, name_key, is_from_copy, definition)
        select {cell}, 'position', number, lower('{name}'), false, jsonb_set(
          '{json.dumps(definition("position", name))}', '{{pose,x}}', to_jsonb({x}))
        from generate_series(1, {MOST_SLOTS}) number""")


def lines_of(token, routine, route, body):
    """Sends a copy or a preview, and returns its lines and how many seconds it took."""
    began = time.monotonic()
    answer = call(token, "POST", f"/routines/{routine}/{route}", body)
    return answer.get("origin", answer)["slots"], time.monotonic() - began


def most_shared(token, target):
    """Sends every position to one slot, so each is compared with the first, by the costliest name."""
    source = add_cell(token, "all alike", MOST_SLOTS)
    fill_positions(source, COSTLIEST * 100, "0")
    numbers = range(1, MOST_SLOTS + 1)
    original = add_routine(token, source, "alike", [move(n) for n in numbers])
    body = {"cell_id": target, "reuse": [{"from": n, "to": 1} for n in numbers]}
    for route in ["copy-preview", "copies"]:
        assert [line["to"] for line in lines_of(token, original, route, body)[0]] == [1] * MOST_SLOTS


def largest(token):
    source, target = add_cell(token, "from", MOST_SLOTS), add_cell(token, "to", MOST_SLOTS)
    fill(source, KINDS, "あ")
    fill(target, KINDS[1:], "い")
    steps = [move(MOST_SLOTS - i % MOST_SLOTS) for i in range(MOST_STEPS)]
    original = add_routine(token, source, "longest", steps)
    too_long = {"name": "too long", "steps": steps + steps[:1]}
    call(token, "POST", f"/cells/{source}/routines", too_long, expect=[400])

    shown = call(token, "POST", f"/routines/{original}/copy-preview", {"cell_id": target})
    assert shown["needs_teaching"] == list(range(1, MOST_SLOTS + 1))
    copy = call(token, "POST", f"/routines/{original}/copies", {"cell_id": target})["routine"]["id"]
    copied_steps = call(token, "GET", f"/routines/{copy}")["steps"]
    assert copied_steps == [move(i % MOST_SLOTS + 1) for i in range(MOST_STEPS)]
    sql(f"delete from position_link where target_cell_id = {target}")  # So each has to be matched.
    again = call(token, "POST", f"/routines/{original}/copies", {"cell_id": target, "name": "again"})
    assert all(not slot["is_new"] and slot["reused_by"] == "match" for slot in again["origin"]["slots"])
    short = add_routine(token, source, "one step", [move(1)])
    copied = call(token, "POST", f"/routines/{short}/copies", {"cell_id": target})
    assert copied["origin"]["slots"][0]["to"] == MOST_SLOTS

    assert len(call(token, "GET", f"/routines/{copy}/review")["needs_teaching"]) == MOST_SLOTS
    assert len(call(token, "GET", f"/cells/{target}/slots")["items"]) == 500
    call(token, "PUT", f"/cells/{target}/slots/position/1/pose", pose(1))
    call(token, "POST", f"/routines/{copy}/release", expect=[409])
    sql(f"""update slot set confirmed_by = 2, confirmed_at = now()
            where cell_id = {target} and kind = 'position' and number > 1""")
    call(token, "POST", f"/cells/{target}/slots/position/1/confirmation", pose(1))
    call(token, "POST", f"/routines/{copy}/release")
    call(token, "DELETE", f"/routines/{copy}/release")
    call(token, "DELETE", f"/routines/{copy}")

    equipment(token, source)
    most_shared(token, target)

    # These characters grow the most when a name's key is made.
    call(token, "DELETE", f"/cells/{target}/slots/input/1")
    slot = {"number": 1, "definition": definition("input", "\ufdfa\u3316" * 50)}
    call(token, "POST", f"/cells/{target}/slots", slot)


def run(*scenes):
    """Starts both servers, and calls each scene with a supervisor's token."""
    settings = [{**os.environ, "PORT": str(port), "ADMIN_TOKEN": ADMIN} for port in PORTS]
    servers = [subprocess.Popen([os.environ["PROGRAM"]], env=env) for env in settings]
    try:
        for port in PORTS:
            wait_until_up(port)
        id = call(ADMIN, "POST", "/accounts", {"name": "sato", "role": "supervisor"})["id"]
        token = call(ADMIN, "POST", f"/accounts/{id}/token")["token"]
        for scene in scenes:
            scene(token)
    finally:
        for server in servers:
            server.terminate()
            server.wait()


if __name__ == "__main__":
    run(race, largest)
