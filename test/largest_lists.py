#!/usr/bin/env python3
"""A list reads a hundred children at a time. These hundred are at every limit at once: the longest
timetable, the most spare days, and the longest plan, backwards, of the shortest units with the most
pieces and prerequisites."""
from school import add_family, add_teacher, call, serving

with serving():
    teacher, add_child = add_teacher()
    course = []
    for n in range(1000):
        pieces = [{"code": f"C{n}-{k}".ljust(40, "."), "title": "k" * 100, "kind": "equipment"} for k in range(50)]
        pieces[0] |= {"kind": "work", "days": 1}
        unit = {"title": "u" * 100, "prerequisites": course[-50:], "pieces": pieces}
        course.append(call(teacher, "POST", "/units", unit)["id"])
    for n in range(100):
        pupil = add_child(add_family(5, 736, 1), course[::-1], 366)
    assert len(call(teacher, "GET", f"/children/{pupil}/next-pack")["items"]) == 367 * 50
    assert len(call(teacher, "GET", "/shortages")["items"]) == 100
    assert len(call(teacher, "GET", "/packing-list")["items"]) == 100
