#!/usr/bin/env python3
"""Races shifts between two copies of the built server, and shifts the longest routine."""
import sys
from concurrent.futures import ThreadPoolExecutor

sys.dont_write_bytecode = True
from harness import (
    COSTLIEST, MOST_SLOTS, PORTS, add_cell, add_routine, call, definition, fill_positions,
    in_time, move, pose, run, send, sql)


def shift(token, routine, body, expect=(200,)):
    return in_time(token, "POST", f"/routines/{routine}/shift", body, expect)


def poses_in(token, routine):
    slots = call(token, "GET", f"/routines/{routine}/review")["slots"]
    return [slot["definition"]["pose"] for slot in slots]


def longest_shift(token):
    """Shifts every position, and then again when they're all confirmed, linked and shared."""
    cell, other = add_cell(token, "shifted", MOST_SLOTS), add_cell(token, "linked", MOST_SLOTS)
    fill_positions(cell, COSTLIEST * 100, "number")
    numbers = list(range(MOST_SLOTS, 0, -1))
    steps = [move(n) for n in numbers]
    routine = add_routine(token, cell, "backward", steps)
    up = {"x": 0, "y": 0, "z": 5}
    assert shift(token, routine, up)["shifted"] == numbers
    assert poses_in(token, routine) == [{**pose(n), "z": 5} for n in reversed(numbers)]

    call(token, "POST", f"/routines/{routine}/copies", {"cell_id": other})
    sharing = [add_routine(token, cell, f"sharing {i}", steps) for i in range(3)]
    sql(f"update slot set confirmed_by = 2, confirmed_at = now() where cell_id = {cell}")
    call(token, "POST", f"/routines/{sharing[0]}/release")
    assert shift(token, routine, up, expect=[409])["code"] == "released"
    assert shift(token, routine, {**up, "except": numbers})["shifted"] == []
    call(token, "DELETE", f"/routines/{sharing[0]}/release")
    assert shift(token, routine, up, expect=[409])["code"] == "position_shared"
    assert shift(token, routine, {**up, "move_shared": True})["shifted"] == numbers
    assert poses_in(token, routine) == [{**pose(n), "z": 10} for n in reversed(numbers)]
    assert call(token, "GET", f"/routines/{routine}/review")["needs_teaching"] == numbers


def racing_shifts(token):
    """Sixteen shifts, through both servers, move two positions that they reach in either order."""
    cell = add_cell(token, "race to shift", 2)
    for number in [1, 2]:
        slot = {"number": number, "definition": definition("position", "P")}
        call(token, "POST", f"/cells/{cell}/slots", slot)
    routines = [add_routine(token, cell, f"R{n}", [move(n), move(3 - n)]) for n in [1, 2]]

    def nudge(i):
        body = {"x": 0.1, "y": 0, "z": 0, "move_shared": True}
        return send(token, "POST", f"/routines/{routines[i // 8]}/shift", body, PORTS[i % 2])[0]

    with ThreadPoolExecutor(16) as pool:
        assert list(pool.map(nudge, range(16))) == [200] * 16
    assert poses_in(token, routines[0]) == [pose(1.6)] * 2


run(racing_shifts, longest_shift)
