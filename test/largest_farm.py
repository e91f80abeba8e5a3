#!/usr/bin/env python3
"""Runs the built server with the largest farm and the longest night that it allows."""
import http.client
import json
import os
import subprocess
import time
from concurrent.futures import ThreadPoolExecutor

PENS, AERATORS, PROBES = 500, 32, 32
PASSWORD = "a long password"

# slow/measured_farm.sh sets this to "night" or "day", to give every probe all the readings that can
# be kept, and a fall that's within an hour of the line.
MEASURED = os.environ.get("MEASURED")
IS_MEASURED = MEASURED is not None
EARLIER = range(8, 0, -1) if IS_MEASURED else []

# On the equator the sun rises near 06:00, so this puts the farm where it rose an hour ago, or early
# enough for all of those readings, or where it's late enough for a measured use to count.
LOCAL_HOUR, HOURS, BASIS = {
    None: (7, 23, "fish"),
    "day": (9, 21, "fall"),
    "night": (19, 11, "measured"),
}[MEASURED]
longitude = ((LOCAL_HOUR - time.time() / 3600 % 24) * 15 + 180) % 360 - 180
settings = {
    **os.environ,
    "LATITUDE": "0",
    "LONGITUDE": f"{longitude:.2f}",
    "SMTP": "log",
    "MAIL_FROM": "oxygen@farm.example",
    "NIGHT_CREW": "ann@farm.example",
    "MANAGER_NAME": "mara",
    "MANAGER_PASSWORD": PASSWORD,
}


def start():
    with open("server.log", "a") as log:
        server = subprocess.Popen(
            [os.environ["PROGRAM"]], env=settings, stdout=subprocess.PIPE, stderr=log
        )
    assert server.stdout.readline().startswith(b"ready"), open("server.log").read()
    return server


def send(method, path, headers, body=None, status=200):
    connection = http.client.HTTPConnection("127.0.0.1", int(os.environ["PORT"]), timeout=60)
    text = None if body is None else json.dumps(body)
    connection.request(method, path, text, {"content-type": "application/json", **headers})
    reply = connection.getresponse()
    assert reply.status == status, (method, path, reply.status, reply.read())
    return reply


def name(number):
    return f"{number:040}"


def stamp(seconds):
    return time.strftime("%Y-%m-%dT%H:%M:%SZ", time.gmtime(seconds))


def fill(number, manager):
    pen = f"/pens/{name(number)}"
    names = [name(i) for i in range(AERATORS)]
    aerators = [{"name": each, "oxygen_g_h": 1_000_000} for each in names]
    line = 7.9 if IS_MEASURED else 5
    setup = {"volume_m3": 10_000_000, "stress_line_mg_l": line, "aerators": aerators}
    if number > 0:
        # Rich water mustn't hide a measured fall, and poor water keeps the others' warnings.
        setup["inflow"] = {"m3_h": 100_000_000, "oxygen_mg_l": 20 if IS_MEASURED else 4}
    send("PUT", pen, manager, setup, 201)
    if IS_MEASURED:
        evening = {"biomass_kg": 1000, "temperature_c": 20, "aerators_on": []}
    else:
        evening = {"biomass_kg": 100_000_000, "temperature_c": 40, "aerators_on": names}
    send("PUT", f"{pen}/evening", manager, evening)
    key = json.load(send("POST", f"{pen}/keys", manager, {"label": "a", "password": PASSWORD}, 201))
    gateway = {"authorization": f"Bearer {key['key']}"}

    for probe in range(PROBES):
        now = time.time()
        for ago in EARLIER:
            earlier = {"oxygen_mg_l": 8 + ago / 8, "taken_at": stamp(now - ago * 900)}
            send("POST", f"{pen}/readings", gateway, {**earlier, "probe": name(probe)}, 204)
        send("POST", f"{pen}/readings", gateway, {"oxygen_mg_l": 8, "probe": name(probe)}, 204)
    return gateway


def timed(path, headers):
    began = time.time()
    body = send("GET", path, headers).read()
    print(f"{path}: {len(body):,} bytes in {time.time() - began:.3f} s")
    return body


def mailed_pens(subject):
    log = open("server.log").read()
    return sum(f"Pen {name(number)}: {subject}" in log for number in range(PENS))


def await_mail(subject):
    deadline = time.time() + 60
    while mailed_pens(subject) < PENS:
        assert time.time() < deadline, f"only {mailed_pens(subject)} pens were mailed about"
        time.sleep(0.2)


def silence(number, manager, gateway):
    """Leaves the pen with one reading, which is three hours old."""
    pen = f"/pens/{name(number)}"
    for probe in range(PROBES):
        send("DELETE", f"{pen}/probes/{name(probe)}", manager, status=204)
    taken_at = stamp(time.time() - 3 * 3600)
    send("POST", f"{pen}/readings", gateway, {"oxygen_mg_l": 8, "taken_at": taken_at}, 204)


server = start()
try:
    login = send("POST", "/login", {}, {"name": "mara", "password": PASSWORD})
    manager = {"cookie": login.getheader("set-cookie").split(";")[0]}
    events = send("GET", "/board/events", manager)
    with ThreadPoolExecutor(2) as pool:
        gateways = list(pool.map(lambda number: fill(number, manager), range(PENS)))
    assert b"event: changed\n" in [events.readline() for _ in range(4)]
    send("PUT", "/pens/extra", manager, {"volume_m3": 1, "stress_line_mg_l": 5}, 409)

    await_mail("oxygen below")

    before = timed("/forecasts", manager)
    assert timed("/forecasts", manager) == before
    forecasts = json.loads(before)["forecasts"]
    assert len(forecasts) == PENS
    for each in forecasts:
        assert each["status"] == "warning" and len(each["hours"]) >= HOURS
        assert [probe["projected_by"] for probe in each["probes"]] == [BASIS] * PROBES

    server.kill()
    server.wait()
    server = start()
    assert timed("/board", manager).count(b"<article") == PENS
    assert len(json.loads(timed("/pens", manager))["pens"]) == PENS
    assert timed("/forecasts", manager) == before

    with ThreadPoolExecutor(2) as pool:
        list(pool.map(lambda number: silence(number, manager, gateways[number]), range(PENS)))
    await_mail("no readings")
    assert timed("/board", manager).count(b"Silent: last reading") == PENS

    server.terminate()
    assert server.wait(30) == 0
finally:
    server.kill()
