#!/usr/bin/env python3
"""Races copies between two of the built servers. Then previews, copies, reviews and releases the
longest routines in the largest cells, with the names that are slowest to compare."""
import json
import sys
from concurrent.futures import ThreadPoolExecutor

sys.dont_write_bytecode = True
from harness import (
    COSTLIEST, KINDS, MOST_SLOTS, MOST_STEPS, NUMBERS, PORTS, add_cell, add_routine, call,
    definition, fill_positions, lines_in, move, pose, run, send, sql)


def race(token):
    """Sixteen copies, through both servers, want the ten slots of one cell."""
    source, target = add_cell(token, "race from", 16), add_cell(token, "race to", 10)
    routines = []
    for number in range(1, 17):
        slot = {"number": number, "definition": definition("position", f"P{number}")}
        call(token, "POST", f"/cells/{source}/slots", slot)
        routines.append(add_routine(token, source, f"P{number}", [move(number)]))

    def copy(id):
        return send(token, "POST", f"/routines/{id}/copies", {"cell_id": target}, PORTS[id % 2])

    with ThreadPoolExecutor(16) as pool:
        replies = list(pool.map(copy, routines))

    refusals = [answer.get("code") for status, answer in replies if status != 201]
    assert refusals == ["too_few_slots"] * 6, replies
    for answer in [answer for status, answer in replies if status == 201]:
        review = call(token, "GET", f"/routines/{answer['routine']['id']}/review")
        assert [slot["definition"]["name"] for slot in review["slots"]] == [answer["routine"]["name"]]


def fill(cell, kinds, letter):
    """Fills every slot of these kinds, with the costliest names, as if copies had added them.
    The routes would take minutes."""
    for kind in kinds:
        sql(f"""
            insert into slot (cell_id, kind, number, name_key, is_from_copy, definition)
            select {cell}, '{kind}', number, name, true,
              '{json.dumps(definition(kind, ""))}'::jsonb || jsonb_build_object('name', name)
            from generate_series(1, {MOST_SLOTS}) number,
              lateral (select repeat('{COSTLIEST}', 95) || '{letter}' || number as name) named""")


def equipment(token, source):
    """Copies the most signals into a cell where every tool and signal then waits."""
    target = add_cell(token, "unwired", MOST_SLOTS)
    fill(target, ["tool", "input"], "い")
    steps = [{"type": "set_output", "output": number, "is_on": True} for number in NUMBERS]
    original = add_routine(token, source, "every output", steps)
    copy = call(token, "POST", f"/routines/{original}/copies", {"cell_id": target})["routine"]["id"]

    review = call(token, "GET", f"/routines/{copy}/review")
    assert review["needs_confirming"] == [{"kind": "output", "number": n} for n in NUMBERS]
    sql(f"""update slot set confirmed_by = 2, confirmed_at = now()
            where cell_id = {target} and kind = 'output' and number > 1""")
    refusal = call(token, "POST", f"/routines/{copy}/release", expect=[409])
    assert refusal["code"] == "unconfirmed_equipment"
    checked = review["slots"][0]["definition"]
    call(token, "POST", f"/cells/{target}/slots/output/1/confirmation", checked)
    call(token, "POST", f"/routines/{copy}/release")


def most_shared(token, target):
    """Sends every position to one slot, so each is compared with the first, by the costliest name."""
    source = add_cell(token, "all alike", MOST_SLOTS)
    fill_positions(source, COSTLIEST * 100, "0")
    original = add_routine(token, source, "alike", [move(n) for n in NUMBERS])
    body = {"cell_id": target, "reuse": [{"from": n, "to": 1} for n in NUMBERS]}
    for route in ["copy-preview", "copies"]:
        answer = call(token, "POST", f"/routines/{original}/{route}", body)
        assert [line["to"] for line in lines_in(answer)] == [1] * MOST_SLOTS


def largest(token):
    source, target = add_cell(token, "from", MOST_SLOTS), add_cell(token, "to", MOST_SLOTS)
    fill(source, KINDS, "あ")
    fill(target, KINDS[1:], "い")
    steps = [move(MOST_SLOTS - i % MOST_SLOTS) for i in range(MOST_STEPS)]
    original = add_routine(token, source, "longest", steps)
    too_long = {"name": "too long", "steps": steps + steps[:1]}
    call(token, "POST", f"/cells/{source}/routines", too_long, expect=[400])

    shown = call(token, "POST", f"/routines/{original}/copy-preview", {"cell_id": target})
    assert shown["needs_teaching"] == NUMBERS
    copy = call(token, "POST", f"/routines/{original}/copies", {"cell_id": target})["routine"]["id"]
    copied_steps = call(token, "GET", f"/routines/{copy}")["steps"]
    assert copied_steps == [move(i % MOST_SLOTS + 1) for i in range(MOST_STEPS)]
    sql(f"delete from position_link where target_cell_id = {target}")  # So each has to be matched.
    again = call(token, "POST", f"/routines/{original}/copies", {"cell_id": target, "name": "again"})
    assert all(not slot["is_new"] and slot["reused_by"] == "match" for slot in again["origin"]["slots"])
    short = add_routine(token, source, "one step", [move(1)])
    copied = call(token, "POST", f"/routines/{short}/copies", {"cell_id": target})
    assert copied["origin"]["slots"][0]["to"] == MOST_SLOTS

    assert len(call(token, "GET", f"/routines/{copy}/review")["needs_teaching"]) == MOST_SLOTS
    assert len(call(token, "GET", f"/cells/{target}/slots")["items"]) == 500
    call(token, "PUT", f"/cells/{target}/slots/position/1/pose", pose(1))
    call(token, "POST", f"/routines/{copy}/release", expect=[409])
    sql(f"""update slot set confirmed_by = 2, confirmed_at = now()
            where cell_id = {target} and kind = 'position' and number > 1""")
    call(token, "POST", f"/cells/{target}/slots/position/1/confirmation", pose(1))
    call(token, "POST", f"/routines/{copy}/release")
    call(token, "DELETE", f"/routines/{copy}/release")
    call(token, "DELETE", f"/routines/{copy}")

    equipment(token, source)
    most_shared(token, target)

    # These characters grow the most when a name's key is made.
    call(token, "DELETE", f"/cells/{target}/slots/input/1")
    slot = {"number": 1, "definition": definition("input", "\ufdfa\u3316" * 50)}
    call(token, "POST", f"/cells/{target}/slots", slot)


run(race, largest)
