#!/usr/bin/env python3
"""Runs the built server with a network the size of a large city's, and a season of bookings.

Eight clients book at once. The script then measures every accepted stretch for itself. Next, one
crew piles up wide bookings that all overlap, which mustn't keep anyone else from their work. Last,
every route gets rests, and the clients book wire that only fits in those.

In a book of its own, the widest booking there can be is then handed back a section at a time.
"""
import datetime, http.client, json, os, random, subprocess, tempfile, time, uuid
from concurrent.futures import ThreadPoolExecutor

SECTIONS, ROUTES, ROUTE_SIZE, REQUESTS, DAYS = 300, 30, 25, 1000, 60
METERS, BATTERY = 600, 2000
PILE = 120
NIGHTS, SUSPENSIONS = 200, 150
WIDEST = 500
PORT = int(os.environ["PORT"])
headers = {"content-type": "application/json", "origin": f"http://127.0.0.1:{PORT}"}
slowest = {}


def post(name, **arguments):
    connection = http.client.HTTPConnection("127.0.0.1", PORT, timeout=60)
    began = time.monotonic()
    key = {"idempotency-key": str(uuid.uuid4())}
    connection.request("POST", f"/_calls/{name}", json.dumps(arguments), headers | key)
    reply = connection.getresponse()
    body = reply.read()
    slowest[name] = max(slowest.get(name, 0), time.monotonic() - began)
    return reply, json.loads(body or "null")


def call(name, **arguments):
    reply, result = post(name, **arguments)
    assert reply.status < 300, (name, reply.status, result)
    return result


def sign_in():
    for _ in range(300):
        try:
            reply, _ = post("account/sign_in", email="admin@example.com", password="a-long-password")
            headers["cookie"] = reply.getheader("set-cookie").split(";")[0]
            return
        except ConnectionError:
            time.sleep(0.1)
    raise SystemExit("the server didn't start")


def add_network():
    ids = [
        call("sections/add", details={"code": f"{n}", "from": f"Stop {n}", "to": f"Stop {(n + 1) % SECTIONS}", "meters": METERS})
        for n in range(SECTIONS)
    ]
    routes = [(ids + ids)[n * 10 :][:ROUTE_SIZE] for n in range(ROUTES)]
    for n, section_ids in enumerate(routes):
        details = {"name": f"{n}", "battery": BATTERY, "ends": "charge", "section_ids": section_ids}
        call("bus_routes/add", details=details)
    return ids, routes


def reserve(crew_id, ids, seed):
    dice = random.Random(seed)
    day = str(datetime.date.today() + datetime.timedelta(days=2 + dice.randrange(DAYS)))
    first, start = dice.randrange(SECTIONS - 1), dice.randrange(6, 16)
    hours = {"start_day": day, "start_time": f"{start:02}:00:00", "end_day": day, "end_time": f"{start + 6:02}:00:00"}
    request = {"section_ids": ids[first : first + 2], "hours": hours, "work": "Trimming"}
    reply, result = post("bookings/reserve", crew_id=crew_id, request=request)
    assert reply.status == 200 or result.get("code") == "blocked", (reply.status, result)
    return reply.status == 200


def pile_up(crew_id, ids):
    """Each of these has every other section, and starts six hours after the one before."""
    first_day = datetime.date.today() + datetime.timedelta(days=DAYS + 5)
    last_day = str(first_day + datetime.timedelta(days=31))
    for n in range(PILE):
        day = str(first_day + datetime.timedelta(days=n // 4))
        hours = {"start_day": day, "start_time": f"{n % 4 * 6:02}:00:00", "end_day": last_day, "end_time": "08:00:00"}
        call("bookings/reserve", crew_id=crew_id, request={"section_ids": ids[::2], "hours": hours, "work": "Masts"})
    return hours | {"start_day": str(first_day), "start_time": "00:00:00"}


def check_beside_pile(crew_id, ids, routes, hours):
    details = {"name": "Y", "battery": METERS, "ends": "charge", "section_ids": routes[0]}
    reply, result = post("bus_routes/add", details=details)
    assert result.get("code") == "blocked", (reply.status, result)
    call("bus_routes/add", details=details | {"battery": BATTERY})

    request = {"section_ids": [ids[1], ids[3]], "hours": hours, "work": "Trimming"}
    reply, result = post("bookings/reserve", crew_id=crew_id, request=request)
    assert result.get("code") == "blocked", (reply.status, result)


def reserve_night(crew_id, ids, seed):
    """Each of these is too long for a route that's due, and every other one outlasts the break."""
    dice = random.Random(seed)
    day = str(datetime.date.today() + datetime.timedelta(days=2 + dice.randrange(DAYS)))
    first, is_in_break = dice.randrange(SECTIONS - 5), seed % 2 == 0
    hours = {"start_day": day, "start_time": "00:00:00", "end_day": day, "end_time": "04:30:00" if is_in_break else "04:45:00"}
    request = {"section_ids": ids[first : first + 5], "hours": hours, "work": "New wire"}
    reply, result = post("bookings/reserve", crew_id=crew_id, request=request)
    assert reply.status == 200 if is_in_break else result.get("code") == "blocked", (reply.status, result)


def check_rests(crew_id, ids):
    for route in call("wires/whole_network")["routes"]:
        call("rests/set_break", seen=route, start="23:30:00", end="04:30:00")
    with ThreadPoolExecutor(8) as clients:
        list(clients.map(lambda seed: reserve_night(crew_id, ids, seed), range(NIGHTS)))

    # These touch, and so make one long rest that begins under the pile.
    route = call("wires/whole_network")["routes"][0]
    for n in range(SUSPENSIONS):
        first, last = (str(datetime.date.today() + datetime.timedelta(days=DAYS + 5 + n + more)) for more in (0, 1))
        hours = {"start_day": first, "start_time": "12:00:00", "end_day": last, "end_time": "12:00:00"}
        call("rests/suspend", route_id=route["id"], hours=hours, reason="Diesel buses")

    records = call("history/suspensions", past_count=6)["records"]
    assert len(records) == SUSPENSIONS, len(records)
    call("rests/change_end", seen=records[-1]["suspension"], day=last, clock="13:00:00")
    call("rests/call_off", seen=records[-2]["suspension"])
    call("wires/day_view", wanted=None)
    call("wires/open_book_view")
    reply, result = post("rests/remove_break", seen=route)
    assert result.get("code") == "blocked", (reply.status, result)


def check_stretches(routes, plans):
    for moment in {plan["start"] for plan in plans}:
        dead = {id for plan in plans if plan["start"] <= moment < plan["end"] for id in plan["section_ids"]}
        for route in routes:
            length = 0
            for id in route:
                length = length + METERS if id in dead else 0
                assert length <= BATTERY, moment


def run():
    sign_in()
    ids, routes = add_network()
    crew_id = call("crews/add", details={"name": "Trees", "trade": "trimming", "phone": ""})
    with ThreadPoolExecutor(8) as clients:
        accepted = sum(clients.map(lambda seed: reserve(crew_id, ids, seed), range(REQUESTS)))

    plans = [shutdown["booking"]["plan"] for shutdown in call("wires/open_book_view")["book"]["open"]]
    assert REQUESTS * 0.9 < len(plans) == accepted < REQUESTS, (len(plans), accepted)
    check_stretches(routes, plans)

    # A change to the network is checked against every booking.
    call("bus_routes/add", details={"name": "X", "battery": BATTERY, "ends": "charge", "section_ids": routes[0]})
    check_beside_pile(crew_id, ids, routes, pile_up(crew_id, ids))
    check_rests(crew_id, ids)
    print(f"{accepted} accepted. Slowest calls:", {name: round(seconds, 2) for name, seconds in slowest.items()})


def reserve_now(crew_id, section_ids):
    """Prague is one or two hours ahead. Each is tried twice, in case a quarter hour has just ended."""
    for ahead in (1, 1, 2, 2):
        now = datetime.datetime.now(datetime.timezone(datetime.timedelta(hours=ahead)))
        start, last_day = f"{now.hour:02}:{now.minute // 15 * 15:02}:00", str(now.date() + datetime.timedelta(days=1))
        hours = {"start_day": str(now.date()), "start_time": start, "end_day": last_day, "end_time": "06:00:00"}
        reply, result = post("bookings/reserve", crew_id=crew_id, request={"section_ids": section_ids, "hours": hours, "work": "Masts"})
        if reply.status == 200:
            return result
    raise SystemExit(f"no booking could start now: {result}")


def hand_back_widest():
    sign_in()
    ids, _ = add_network()
    crew_id = call("crews/add", details={"name": "Wires", "trade": "maintenance", "phone": ""})
    sidings = [
        call("sections/add", details={"code": f"S{n}", "from": "Depot", "to": "Depot", "meters": METERS})
        for n in range(WIDEST - len(ids[::2]))
    ]
    wire = ids[::2] + sidings
    number = reserve_now(crew_id, wire)
    call("switching/switch_off", seen=call("history/story", number=number)["shutdown"]["booking"])
    booking = call("history/story", number=number)["shutdown"]["booking"]
    for at in range(WIDEST - 1):
        call("switching/hand_back", seen=booking, ticked=[wire[at]])
        booking["plan"]["section_ids"] = wire[at + 1 :]

    story = call("history/story", number=number)
    assert story["shutdown"]["booking"] == booking and len(story["happenings"]) == WIDEST + 1

    # Midnight may have passed meanwhile, and they were all off on the first day.
    days = [call("wires/day_view", wanted=str(datetime.date.today() + datetime.timedelta(days=n))) for n in (-1, 0, 1)]
    finished = max((day["finished"] for day in days), key=len)
    assert [part["outage"]["section_ids"] for part in finished] == [[id] for id in wire[:-1]]
    call("history/month", wanted=None)
    call("switching/hand_back", seen=booking, ticked=wire[-1:])
    print("Slowest calls:", {name: round(seconds, 2) for name, seconds in slowest.items()})


for scene in (run, hand_back_widest):
    slowest.clear()
    with tempfile.TemporaryDirectory() as folder:
        settings = {"DATA": f"{folder}/data", "ADMIN_EMAIL": "admin@example.com", "ADMIN_PASSWORD": "a-long-password"}
        server = subprocess.Popen([os.environ["PROGRAM"]], env=os.environ | settings, cwd=folder, stderr=subprocess.DEVNULL)
        try:
            scene()
        finally:
            server.terminate()
            server.wait()
