#!/usr/bin/env python3
"""Runs the most choices through the built server, and then what follows from them."""
import sys

sys.dont_write_bytecode = True
from harness import (
    MOST_SLOTS, NUMBERS, add_cell, add_routine, call, fill_positions, in_time, lines_in, move, run,
    sql)


def add_original(token, cell_name):
    """Adds a full cell, and a routine that moves to every position. Returns both."""
    cell = add_cell(token, cell_name, MOST_SLOTS)
    fill_positions(cell, "P", "number")
    return cell, add_routine(token, cell, "R", [move(n) for n in NUMBERS])


def most_choices(token):
    """Chooses a slot for every position, and then follows every link."""
    source, original = add_original(token, "all P")
    target = add_cell(token, "all P too", MOST_SLOTS)
    fill_positions(target, "P", "-number")
    choices = {"reuse": [{"from": n, "to": n} for n in NUMBERS]}
    for route, body, reason in [
        ("copies", choices, "choice"),
        ("copy-preview", {"name": "linked"}, "link"),
        ("copies", {"name": "linked"}, "link"),
        ("copies", {"name": "chosen again", **choices}, "choice"),
    ]:
        path = f"/routines/{original}/{route}"
        lines = lines_in(in_time(token, "POST", path, {"cell_id": target, **body}))
        assert [(line["from"], line["to"], line["reused_by"]) for line in lines] == [
            (n, n, reason) for n in NUMBERS]

    # Each new position has thousands of namesakes.
    sql(f"delete from routine where cell_id = {target}")
    sql(f"delete from slot where cell_id = {target} and number > 5000")
    body = {"cell_id": target, "separate": list(range(1, 5000))}
    half = add_routine(token, source, "half", [move(n) for n in body["separate"]])
    lines = lines_in(call(token, "POST", f"/routines/{half}/copy-preview", body))
    assert [line["namesakes"] for line in lines] == [[1, 2, 3, 4, 5]] * 4999


def most_shared_by_choice(token):
    """Two copies share every position by the first one's choices, whose links end with it."""
    _, original = add_original(token, "chosen from")
    target = add_cell(token, "chosen", MOST_SLOTS)
    fill_positions(target, "P", "-number")

    def copy(**body):
        path = f"/routines/{original}/copies"
        return in_time(token, "POST", path, {"cell_id": target, **body})["routine"]["id"]

    first, second = copy(reuse=[{"from": n, "to": n} for n in NUMBERS]), copy(name="linked")
    assert in_time(token, "GET", f"/routines/{second}/review")["shared_positions"] == NUMBERS

    shift, along = f"/routines/{second}/shift", {"x": 5, "y": 0, "z": 0}
    assert in_time(token, "POST", shift, along, [409])["code"] == "position_shared"
    assert in_time(token, "POST", shift, {**along, "move_shared": True})["shifted"] == NUMBERS

    in_time(token, "DELETE", f"/routines/{first}")
    body = {"cell_id": target, "name": "unlinked"}
    refusal = in_time(token, "POST", f"/routines/{original}/copy-preview", body, [409])
    assert refusal["code"] == "too_few_slots"


def most_separate(token):
    """Keeps every position separate, so that none of them is a match for the next copy."""
    _, original = add_original(token, "together")
    target = add_cell(token, "apart", MOST_SLOTS)
    path = f"/routines/{original}/copies"
    lines = lines_in(in_time(token, "POST", path, {"cell_id": target, "separate": NUMBERS}))
    assert [(line["to"], line["is_new"]) for line in lines] == [(n, True) for n in NUMBERS]
    refusal = in_time(token, "POST", path, {"cell_id": target, "name": "again"}, [409])
    assert refusal["code"] == "too_few_slots"


run(most_choices, most_shared_by_choice, most_separate)
