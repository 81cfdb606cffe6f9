"""What the scripts share: two copies of the built server on one database, and calls to them."""
import contextlib, datetime, json, os, secrets, subprocess, time, urllib.error, urllib.request

PORTS = [int(os.environ["PORT"]) + n for n in range(2)]
OFFICE = secrets.token_hex(16)
TODAY = datetime.datetime.now(datetime.timezone.utc).date()


def send(token, method, path, body=None, port=PORTS[0]):
    request = urllib.request.Request(
        f"http://127.0.0.1:{port}{path}",
        data=None if body is None else json.dumps(body).encode(),
        method=method,
        headers={"authorization": f"Bearer {token}", "content-type": "application/json"},
    )
    try:
        reply = urllib.request.urlopen(request, timeout=60)
    except urllib.error.HTTPError as refusal:
        reply = refusal
    return reply.status, json.loads(reply.read() or "null")


def call(token, method, path, body=None):
    began = time.monotonic()
    status, reply = send(token, method, path, body)
    assert status < 300, (method, path, status, reply)
    if (seconds := time.monotonic() - began) > 0.25:
        print(f"{method} {path}: {seconds:.1f} s")
    return reply


def wait_for(port):
    for _ in range(300):
        try:
            return send(OFFICE, "GET", "/families", port=port)
        except OSError:
            time.sleep(0.1)
    raise SystemExit("the server didn't start")


def day(offset):
    return str(TODAY + datetime.timedelta(days=offset))


def add_family(first, last, every_days):
    family = call(OFFICE, "POST", "/families", {"name": "Kelly", "station": "Mulga Downs"})["id"]
    timetable = {"first": day(first), "last": day(last), "every_days": every_days}
    call(OFFICE, "POST", f"/families/{family}/mail-days", timetable | {"days_out": 2, "days_back": 4})
    return family


def add_break(first, last, **more):
    return call(OFFICE, "POST", "/breaks", {"first": day(first), "last": day(last), "reason": "r" * 1000} | more)["id"]


def add_teacher():
    """Returns the teacher's token, and a function that gives them a pupil."""
    teacher_id = call(OFFICE, "POST", "/accounts", {"name": "Ms Reid", "role": "teacher"})["id"]
    teacher = call(OFFICE, "POST", f"/accounts/{teacher_id}/token")["token"]

    def add_child(family, units, spare_days):
        child = {"name": "Mia", "teacher_id": teacher_id}
        child = call(OFFICE, "POST", f"/families/{family}/children", child)["id"]
        call(teacher, "PUT", f"/children/{child}/plan", {"units": units, "spare_days": spare_days})
        return child

    return teacher, add_child


@contextlib.contextmanager
def serving():
    servers = []
    try:
        for port in PORTS:
            settings = {"PORT": str(port), "ADMIN_TOKEN": OFFICE, "SCHOOL_ZONE": "UTC"}
            with open(f"server-{port}.log", "w") as log:
                servers.append(subprocess.Popen([os.environ["PROGRAM"]], env=os.environ | settings, stderr=log))
            wait_for(port)
        yield
    finally:
        for server in servers:
            server.terminate()
            server.wait()
