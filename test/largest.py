#!/usr/bin/env python3
"""Runs two copies of the built server on one database, and sends them the largest requests that
they allow. CHILDREN sets the size of the school for the lists that cover all of it."""
import os
from concurrent.futures import ThreadPoolExecutor
from school import OFFICE, PORTS, add_break, add_family, add_teacher, call, day, send, serving

CHILDREN = int(os.environ.get("CHILDREN", 100))

with serving():
    teacher, add_child = add_teacher()

    # The longest plan, backwards, of units with the most prerequisites. The first 20 also have the
    # most pieces.
    units = []
    for n in range(1000):
        pieces = [{"code": f"U{n}", "title": "Sheet", "kind": "work", "days": 1}]
        kit = [{"code": f"U{n}-{k}", "title": "k" * 100, "kind": "equipment"} for k in range(49)]
        unit = {"title": "Unit", "prerequisites": units[-50:], "pieces": pieces + kit * (n < 20)}
        units.append(call(teacher, "POST", "/units", unit)["id"])
    assert len(call(teacher, "GET", "/units")["items"]) == 200

    # The longest timetable, with a gap that takes the whole plan in one pack.
    family = add_family(-728, 3, 1)
    call(OFFICE, "DELETE", f"/families/{family}/mail-days?first={day(0)}&last={day(2)}")
    far = {"first": day(700), "last": day(700), "days_out": 2, "days_back": 4}
    call(OFFICE, "POST", f"/families/{family}/mail-days", far)
    child = add_child(family, units[::-1], 366)
    assert len(call(teacher, "GET", f"/children/{child}/next-pack")["items"]) == 1980

    before = call(teacher, "GET", f"/children/{child}/next-pack")
    with ThreadPoolExecutor() as pool:
        path = f"/packs/{call(OFFICE, 'POST', f'/children/{child}/packs')['id']}"
        statuses = list(pool.map(lambda port: send(teacher, "DELETE", path, port=port)[0], PORTS))
    assert sorted(statuses) == [204, 404], statuses
    assert call(teacher, "GET", f"/children/{child}/next-pack") == before

    with ThreadPoolExecutor() as pool:
        path = f"/children/{child}/packs"
        replies = list(pool.map(lambda port: send(OFFICE, "POST", path, port=port), PORTS))
    assert sorted(status for status, _ in replies) == [201, 409], [status for status, _ in replies]
    items = next(reply["items"] for status, reply in replies if status == 201)
    assert [i["code"] for i in items if i["kind"] == "work"] == [f"U{n}" for n in range(1000)]

    labels = [item["id"] for item in items[:200]]
    call(teacher, "POST", "/mailings", {"items": labels})
    bag = {"pieces": [{"label": label, "note": "n" * 1000} for label in labels]}
    call(OFFICE, "POST", f"/families/{family}/arrivals", bag)
    excusal = f"/items/{items[-1]['id']}/excusal"
    call(teacher, "POST", excusal, {"reason": "r" * 1000})
    call(teacher, "DELETE", excusal)
    call(teacher, "POST", "/mailings", {"items": [item["id"] for item in items[-200:]]})
    tally = call(teacher, "GET", f"/children/{child}/items")["tally"]
    assert tally == {"sent": 1980, "open": 1780, "returned": 200, "excused": 0, "lost": 0}, tally

    # A school of children who each have a year of mail days, a year's plan and no work in hand.
    year = []
    for n in range(60):
        pieces = [{"code": f"Y{n}-{k}", "title": "Sheet", "kind": "work", "days": 1} for k in range(5)]
        unit = {"title": "Week", "prerequisites": year[-1:], "pieces": pieces}
        year.append(call(teacher, "POST", "/units", unit)["id"])
    pupils = []
    for n in range(CHILDREN):
        pupil = add_child(add_family(5, 365, 7), year, 7)
        pupils.append(pupil)
        if n % 2:
            call(OFFICE, "POST", f"/children/{pupil}/packs")
    assert len(call(teacher, "GET", "/shortages")["items"]) == CHILDREN + 1
    assert len(call(teacher, "GET", "/packing-list")["items"]) == (CHILDREN + 1) // 2
    assert call(teacher, "GET", "/late-items")["items"] == []

    # The same school with two years of weekends and holidays, and a few breaks for each child. It's
    # on holiday for the next four weeks, so nobody will run out before more work has landed.
    add_break(-365, 366, weekdays=["sat", "sun"])
    for first in range(-364, 364, 91):
        add_break(first, first + 27)
    for pupil in pupils:
        for first in (-200, -100, 100):
            add_break(first, first + 4, child_id=pupil)
    assert len(call(teacher, "GET", "/breaks")["items"]) == min(9 + 3 * CHILDREN, 200)
    assert call(teacher, "GET", "/shortages")["items"] == []
    assert len(call(teacher, "GET", "/packing-list")["items"]) == (CHILDREN + 1) // 2
    assert call(teacher, "GET", "/late-items")["items"] == []

    # The longest break, and the longest span of study days, for the child with the largest pack.
    def study_days():
        return call(teacher, "GET", f"/children/{child}/study-days?first={day(367)}&last={day(1098)}")["days"]

    before = call(teacher, "GET", f"/children/{child}/items")
    longest = add_break(367, 1098, child_id=child)
    assert study_days() == []
    call(teacher, "DELETE", f"/breaks/{longest}")
    assert study_days() == [day(n) for n in range(367, 1099)]
    assert call(teacher, "GET", f"/children/{child}/items") == before
