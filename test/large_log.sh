#!/bin/sh
# Logs several years of delays on the built server, with eight agents saving at once, and checks the
# comparisons and the call list that it then gives. It also corrects a crowded flight's airport, and
# asks for a busy small airport's zone. It prints how long each screen's query takes.
exec python3 - <<'PYTHON'
import datetime, json, os, socket, subprocess, tempfile, time, urllib.request, uuid
from concurrent.futures import ThreadPoolExecutor

FLIGHTS = 3000
CROWD = 850  # as many as the largest airliner holds
cookie = ""

def call(name, /, **arguments):
    global cookie
    headers = {"content-type": "application/json", "origin": site, "cookie": cookie,
               "idempotency-key": uuid.uuid4().hex}
    request = urllib.request.Request(f"{site}/_calls/{name}", json.dumps(arguments).encode(), headers)
    with urllib.request.urlopen(request, timeout=30) as reply:
        cookies = reply.headers.get_all("set-cookie") or []
        cookie = cookie or "; ".join(line.split(";")[0] for line in cookies)
        return json.loads(reply.read() or "null")

def wait_for_server():
    for _ in range(300):
        try:
            return urllib.request.urlopen(f"{site}/healthz").close()
        except OSError:
            time.sleep(0.1)

def at(flight, clock):
    return {"date": str(datetime.date(2020, 1, 1) + datetime.timedelta(flight // 2)), "time": clock}

def log(flight, reason=None):
    entry = {"number": f"UA {abs(flight)}", "origin": "ORD", "destination": "SFO",
             "scheduled": at(flight, "20:00")}
    heard = {"promised": at(flight, "21:00"), "reason_id": reason or reason_id}
    return call("announcements/open", entry=entry, heard=heard)["delay_id"]

# A third leave on the last minute of the hour, a third just after it, and a third are canceled.
def finish(flight, delay_id):
    if flight % 3 == 2:
        call("outcomes/record_cancellation", id=delay_id)
    else:
        call("outcomes/record_departure", id=delay_id, departed=at(flight, f"22:0{flight % 3}"))

def add_traveler(flight, delay_id, deadline):
    call("travelers/add", delay_id=delay_id, name=f"T{flight}", note="", deadline=at(flight, deadline))

# These are for another reason, so that they stay out of the comparisons.
def leave_in_time(flight):
    delay_id = log(flight, other_reason_id)
    add_traveler(flight, delay_id, "22:00")
    call("outcomes/record_departure", id=delay_id, departed=at(flight, "22:00"))

# One delay's promises, and the deadline of everyone on Calls.
def times(delay_id):
    travelers = [row["traveler"] for row in call("call_list/list")]
    return ([step["promised"] for step in call("delays/one", id=delay_id)["steps"]],
            {traveler["name"]: traveler["deadline"] for traveler in travelers})

def timed(name, **arguments):
    start = time.monotonic()
    result = call(name, **arguments)
    print(f"{name}: {(time.monotonic() - start) * 1000:.0f} ms")
    return result

with socket.socket() as probe:
    probe.bind(("127.0.0.1", 0))
    port = probe.getsockname()[1]
site = f"http://127.0.0.1:{port}"

with tempfile.TemporaryDirectory() as folder:
    settings = {"PORT": str(port), "DATA": f"{folder}/data",
                "ADMIN_EMAIL": "admin@example.com", "ADMIN_PASSWORD": "a-password"}
    server = subprocess.Popen([os.environ["PROGRAM"]], env=os.environ | settings,
                              stdout=subprocess.DEVNULL, stderr=subprocess.DEVNULL)
    try:
        wait_for_server()
        call("account/sign_in", email="admin@example.com", password="a-password")
        reason_id = call("reasons/add", wording={"name": "Crew", "hint": ""})
        with ThreadPoolExecutor(8) as agents:
            # Each announcement is logged twice, at about the same time.
            ids = list(agents.map(log, [n // 2 for n in range(2 * FLIGHTS)]))
            assert ids[::2] == ids[1::2]
            list(agents.map(finish, range(FLIGHTS), ids[::2]))
        for flight in range(FLIGHTS, FLIGHTS + 20):
            add_traveler(flight, log(flight), "23:00")

        third = FLIGHTS // 3
        endings = [{"left": 60}, {"left": 61}, "canceled"]
        counts = [[len(row["endings"]), *map(row["endings"].count, endings)]
                  for row in timed("delays/board")]
        assert counts == [[FLIGHTS, third, third, third]] * 20
        assert [len(stage) for stage in timed("patterns/list")[0]["stages"]] == [FLIGHTS, 0, 0, 0, 0]
        assert timed("archive/list", query={"search": "ord"})["total"] == FLIGHTS

        # Each day's two flights share a route and a schedule, and the newest fifty pairs are listed.
        assert [len(group) for group in timed("duplicates/likely")] == [2] * 50

        # Travelers who left in time are neither listed nor sent, however many there are.
        other_reason_id = call("reasons/add", wording={"name": "Weather", "hint": ""})
        with ThreadPoolExecutor(8) as agents:
            list(agents.map(leave_in_time, range(-FLIGHTS, 0)))
        names = [row["traveler"]["name"] for row in timed("call_list/list")]
        assert sorted(names) == [f"T{flight}" for flight in range(FLIGHTS, FLIGHTS + 20)]
        assert len(timed("call_list/stakes")) == 20

        # Each promise and deadline comes an hour sooner at JFK, and the other travelers' stay put.
        flight = FLIGHTS + 20
        crowded = log(flight)
        for minute in range(120):
            promised = at(flight, f"{22 + minute // 60}:{minute % 60:02}")
            call("announcements/log", id=crowded, heard={"promised": promised, "reason_id": reason_id})
        for seat in range(CROWD):
            call("travelers/add", delay_id=crowded, name=f"Seat {seat}", note="", deadline=at(flight, "23:00"))
        promises, deadlines = times(crowded)
        was = {"number": f"UA {flight}", "origin": "ORD", "destination": "SFO",
               "scheduled": at(flight, "20:00")}
        timed("corrections/correct_flight", delay_id=crowded,
              change={"was": was, "now": was | {"origin": "JFK"}})
        assert len(deadlines) == CROWD + 20
        assert times(crowded) == ([minute - 60 for minute in promises], {
            name: minute - 60 * name.startswith("Seat") for name, minute in deadlines.items()})

        # The last zone to be given wins, however many later flights an airport has.
        def from_aspen(flight, zone):
            entry = {"number": f"UA {flight}", "origin": "ASE", "destination": "SFO", "zone": zone,
                     "scheduled": at(flight, "20:00")}
            call("announcements/open", entry=entry,
                 heard={"promised": at(flight, "21:00"), "reason_id": reason_id})
        with ThreadPoolExecutor(8) as agents:
            list(agents.map(from_aspen, range(1, FLIGHTS), ["America/Chicago"] * FLIGHTS))
        from_aspen(0, "America/Denver")
        assert timed("announcements/last_zone", airport="ASE") == "America/Denver"
    finally:
        server.kill()
        server.wait()
PYTHON
