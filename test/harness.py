"""What the scripts share: two of the built servers on one database, and the requests to send them.
It doesn't begin with #!, so it isn't run as a script itself."""
import http.client
import json
import math
import os
import subprocess
import time

ADMIN = "the-admin-token-for-this-script"
PORTS = [int(os.environ["PORT"]), int(os.environ["PORT"]) + 1]
KINDS = ["position", "tool", "input", "output"]
MOST_SLOTS, MOST_STEPS = 9999, 10_000
NUMBERS = list(range(1, MOST_SLOTS + 1))
COSTLIEST = "\ufdfa"  # No character makes a longer key, as a test in src/names.stet shows.
SUCCESSES = (200, 201, 204)


def run(*scenes):
    """Starts both servers, and calls each scene with a supervisor's token."""
    settings = [{**os.environ, "PORT": str(port), "ADMIN_TOKEN": ADMIN} for port in PORTS]
    servers = [subprocess.Popen([os.environ["PROGRAM"]], env=env) for env in settings]
    try:
        for port in PORTS:
            wait_until_up(port)
        id = call(ADMIN, "POST", "/accounts", {"name": "sato", "role": "supervisor"})["id"]
        token = call(ADMIN, "POST", f"/accounts/{id}/token")["token"]
        for scene in scenes:
            scene(token)
    finally:
        for server in servers:
            server.terminate()
            server.wait()


def wait_until_up(port):
    for _ in range(300):
        try:
            if send(ADMIN, "GET", "/healthz", port=port)[0] == 200:
                return
        except OSError:
            pass
        time.sleep(0.1)
    raise TimeoutError("the server didn't start")


def send(token, method, path, body=None, port=PORTS[0]):
    connection = http.client.HTTPConnection("127.0.0.1", port, timeout=60)
    headers = {"authorization": f"Bearer {token}", "content-type": "application/json"}
    connection.request(method, path, None if body is None else json.dumps(body), headers)
    reply = connection.getresponse()
    text = reply.read()
    connection.close()
    return reply.status, json.loads(text) if text.startswith(b"{") else None


def call(token, method, path, body=None, expect=SUCCESSES, most_seconds=math.inf):
    began = time.monotonic()
    status, answer = send(token, method, path, body)
    seconds = time.monotonic() - began
    assert status in expect, (method, path, status, answer)
    assert seconds < most_seconds, (method, path, seconds)
    if seconds > 0.2:
        print(f"{seconds:.1f} s: {method} {path}", flush=True)
    return answer


def in_time(token, method, path, body=None, expect=SUCCESSES):
    """Like `call`, for a request that should only take a second or two."""
    return call(token, method, path, body, expect, most_seconds=10)


def sql(statement):
    subprocess.run(["psql", os.environ["DATABASE_URL"], "-qc", statement], check=True)


def pose(x):
    return {"x": x, "y": 0, "z": 0, "rx": 0, "ry": 0, "rz": 0}


def definition(kind, name):
    details = {"position": {"pose": pose(0)}, "tool": {"offset": pose(0), "payload_kg": 1}}
    return {"kind": kind, "name": name, **details.get(kind, {})}


def move(number):
    return {"type": "move", "position": number, "motion": "linear", "speed_percent": 100}


def add_cell(token, name, size):
    capacity = {f"{kind}s": size for kind in KINDS}
    return call(token, "POST", "/cells", {"name": name, "capacity": capacity})["id"]


def add_routine(token, cell, name, steps):
    return call(token, "POST", f"/cells/{cell}/routines", {"name": name, "steps": steps})["id"]


def fill_positions(cell, name, x):
    """Gives every position the same name. `x` is SQL, which may use the position's number."""
    sql(f"""
        insert into slot (cell_id, kind, number, name_key, is_from_copy, definition)
        select {cell}, 'position', number, lower('{name}'), false, jsonb_set(
          '{json.dumps(definition("position", name))}', '{{pose,x}}', to_jsonb({x}))
        from generate_series(1, {MOST_SLOTS}) number""")


def lines_in(answer):
    """How a copy or a preview remapped each slot."""
    return answer.get("origin", answer)["slots"]
