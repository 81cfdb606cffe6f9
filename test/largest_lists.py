#!/usr/bin/env python3
"""A list reads a hundred children at a time. These hundred are at every limit at once: the longest
timetable, the most spare days, and the longest plan, backwards, of the shortest units with the most
pieces and prerequisites. One child's pack is made, listed, reported on and taken back. Then the
school, each family and each child get the longest break."""
from school import OFFICE, add_break, add_family, add_teacher, call, day, serving

with serving():
    teacher, add_child = add_teacher()
    course = []
    for n in range(1000):
        pieces = [{"code": f"C{n}-{k}".ljust(40, "."), "title": "k" * 100, "kind": "equipment"} for k in range(50)]
        pieces[0] |= {"kind": "work", "days": 1}
        unit = {"title": "u" * 100, "prerequisites": course[-50:], "pieces": pieces}
        course.append(call(teacher, "POST", "/units", unit)["id"])
    homes = []
    for n in range(100):
        family = add_family(5, 736, 1)
        pupil = add_child(family, course[::-1], 366)
        homes.append((family, pupil))
    assert len(call(teacher, "GET", f"/children/{pupil}/next-pack")["items"]) == 367 * 50
    slip = call(teacher, "POST", f"/children/{pupil}/packs")
    for first in (-732, -1464):
        past = {"first": day(first), "last": day(first + 731), "every_days": 1, "days_out": 2, "days_back": 4}
        call(OFFICE, "POST", f"/families/{family}/mail-days", past)
    call(teacher, "POST", "/mailings", {"items": [item["id"] for item in slip["items"][:200]]})
    call(teacher, "DELETE", f"/items/{slip['items'][0]['id']}/mailing")
    assert len(call(teacher, "GET", f"/children/{pupil}/items")["items"]) == 367 * 50
    assert call(teacher, "GET", "/late-items")["items"] == []
    bag = {"pieces": [{"code": item["code"]} for item in slip["items"][:200]]}
    logged = call(OFFICE, "POST", f"/families/{family}/arrivals", bag)["arrivals"]
    assert [piece["outcome"] for piece in logged] == ["not_awaited"] * 200
    call(teacher, "DELETE", f"/packs/{slip['id']}")
    assert call(teacher, "GET", f"/children/{pupil}/items")["items"] == []
    assert len(call(teacher, "GET", "/shortages")["items"]) == 100
    assert len(call(teacher, "GET", "/packing-list")["items"]) == 100

    add_break(-1, 730, weekdays=["sat", "sun"])
    for family, pupil in homes:
        add_break(-733, -2, family_id=family)
        add_break(-1, 730, child_id=pupil)
    assert len(call(teacher, "GET", f"/children/{pupil}/next-pack")["items"]) == 366 * 50
    assert call(teacher, "GET", "/shortages")["items"] == []
    assert len(call(teacher, "GET", "/packing-list")["items"]) == 100
    assert call(teacher, "GET", "/late-items")["items"] == []
