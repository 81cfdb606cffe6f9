#!/usr/bin/env python3
"""Runs two copies of the built server on one database, and sends them the largest requests that
they allow. CHILDREN sets the size of the school for the lists that cover all of it."""
import datetime, json, os, secrets, subprocess, time, urllib.error, urllib.request
from concurrent.futures import ThreadPoolExecutor

PORTS = [int(os.environ["PORT"]) + n for n in range(2)]
CHILDREN = int(os.environ.get("CHILDREN", 100))
OFFICE = secrets.token_hex(16)
TODAY = datetime.datetime.now(datetime.timezone.utc).date()


def send(token, method, path, body=None, port=PORTS[0]):
    request = urllib.request.Request(
        f"http://127.0.0.1:{port}{path}",
        data=None if body is None else json.dumps(body).encode(),
        method=method,
        headers={"authorization": f"Bearer {token}", "content-type": "application/json"},
    )
    try:
        reply = urllib.request.urlopen(request, timeout=60)
    except urllib.error.HTTPError as refusal:
        reply = refusal
    return reply.status, json.loads(reply.read() or "null")


def call(token, method, path, body=None):
    began = time.monotonic()
    status, reply = send(token, method, path, body)
    assert status < 300, (method, path, status, reply)
    if (seconds := time.monotonic() - began) > 0.25:
        print(f"{method} {path}: {seconds:.1f} s")
    return reply


def wait_for(port):
    for _ in range(300):
        try:
            return send(OFFICE, "GET", "/families", port=port)
        except OSError:
            time.sleep(0.1)
    raise SystemExit("the server didn't start")


def day(offset):
    return str(TODAY + datetime.timedelta(days=offset))


def add_family(first, last, every_days):
    family = call(OFFICE, "POST", "/families", {"name": "Kelly", "station": "Mulga Downs"})["id"]
    timetable = {"first": day(first), "last": day(last), "every_days": every_days}
    call(OFFICE, "POST", f"/families/{family}/mail-days", timetable | {"days_out": 2, "days_back": 4})
    return family


def run():
    teacher_id = call(OFFICE, "POST", "/accounts", {"name": "Ms Reid", "role": "teacher"})["id"]
    teacher = call(OFFICE, "POST", f"/accounts/{teacher_id}/token")["token"]

    def add_child(family, units, spare_days):
        child = {"name": "Mia", "teacher_id": teacher_id}
        child = call(OFFICE, "POST", f"/families/{family}/children", child)["id"]
        call(teacher, "PUT", f"/children/{child}/plan", {"units": units, "spare_days": spare_days})
        return child

    # The longest plan, backwards, of units with the most prerequisites. The first 20 also have the
    # most pieces.
    units = []
    for n in range(1000):
        pieces = [{"code": f"U{n}", "title": "Sheet", "kind": "work", "days": 1}]
        kit = [{"code": f"U{n}-{k}", "title": "k" * 100, "kind": "equipment"} for k in range(49)]
        unit = {"title": "Unit", "prerequisites": units[-50:], "pieces": pieces + kit * (n < 20)}
        units.append(call(teacher, "POST", "/units", unit)["id"])
    assert len(call(teacher, "GET", "/units")["items"]) == 200

    # The longest timetable, with a gap that takes the whole plan in one pack.
    family = add_family(-728, 3, 1)
    call(OFFICE, "DELETE", f"/families/{family}/mail-days?first={day(0)}&last={day(2)}")
    far = {"first": day(700), "last": day(700), "days_out": 2, "days_back": 4}
    call(OFFICE, "POST", f"/families/{family}/mail-days", far)
    child = add_child(family, units[::-1], 366)
    assert len(call(teacher, "GET", f"/children/{child}/next-pack")["items"]) == 1980

    with ThreadPoolExecutor() as pool:
        path = f"/children/{child}/packs"
        replies = list(pool.map(lambda port: send(OFFICE, "POST", path, port=port), PORTS))
    assert sorted(status for status, _ in replies) == [201, 409], [status for status, _ in replies]
    items = next(reply["items"] for status, reply in replies if status == 201)
    assert [i["code"] for i in items if i["kind"] == "work"] == [f"U{n}" for n in range(1000)]

    labels = [item["id"] for item in items[:200]]
    call(teacher, "POST", "/mailings", {"items": labels})
    bag = {"pieces": [{"label": label, "note": "n" * 1000} for label in labels]}
    call(OFFICE, "POST", f"/families/{family}/arrivals", bag)
    tally = call(teacher, "GET", f"/children/{child}/items")["tally"]
    assert tally == {"sent": 1980, "open": 1780, "returned": 200, "excused": 0, "lost": 0}, tally

    # A school of children who each have a year of mail days, a year's plan and no work in hand.
    year = []
    for n in range(60):
        pieces = [{"code": f"Y{n}-{k}", "title": "Sheet", "kind": "work", "days": 1} for k in range(5)]
        unit = {"title": "Week", "prerequisites": year[-1:], "pieces": pieces}
        year.append(call(teacher, "POST", "/units", unit)["id"])
    for n in range(CHILDREN):
        pupil = add_child(add_family(5, 365, 7), year, 7)
        if n % 2:
            call(OFFICE, "POST", f"/children/{pupil}/packs")
    assert len(call(teacher, "GET", "/shortages")["items"]) == CHILDREN + 1
    assert len(call(teacher, "GET", "/packing-list")["items"]) == (CHILDREN + 1) // 2
    assert call(teacher, "GET", "/late-items")["items"] == []

    # A list reads a hundred children at a time. These are at every limit at once: the longest
    # timetable, the most spare days, and the longest plan, backwards, of the shortest units with the
    # most pieces and prerequisites.
    course = []
    for n in range(1000):
        pieces = [{"code": f"C{n}-{k}".ljust(40, "."), "title": "k" * 100, "kind": "equipment"} for k in range(50)]
        pieces[0] |= {"kind": "work", "days": 1}
        unit = {"title": "u" * 100, "prerequisites": course[-50:], "pieces": pieces}
        course.append(call(teacher, "POST", "/units", unit)["id"])
    for n in range(200):
        pupil = add_child(add_family(5, 736, 1), course[::-1], 366)
    assert len(call(teacher, "GET", f"/children/{pupil}/next-pack")["items"]) == 367 * 50
    assert len(call(teacher, "GET", "/shortages")["items"]) == CHILDREN + 201
    assert len(call(teacher, "GET", "/packing-list")["items"]) == (CHILDREN + 1) // 2 + 200


servers = []
try:
    for port in PORTS:
        settings = {"PORT": str(port), "ADMIN_TOKEN": OFFICE, "SCHOOL_ZONE": "UTC"}
        with open(f"server-{port}.log", "w") as log:
            servers.append(subprocess.Popen([os.environ["PROGRAM"]], env=os.environ | settings, stderr=log))
        wait_for(port)
    run()
finally:
    for server in servers:
        server.terminate()
        server.wait()
