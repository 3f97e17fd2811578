#!/usr/bin/env python3
# Fills the built server as a large site would, with 3,000 loads, 1,000 of them waiting, and 20 piles.
# No two waiting loads go together, which is the longest search. Each screen's query has to answer
# in good time, however long its request, and the figures have to be the same after a kill.
import http.client, json, os, subprocess, time, uuid

PORT = int(os.environ["PORT"])
ADMIN = {"email": "admin@example.com", "password": "a-long-password"}
cookie = ""


def start():
    settings = dict(os.environ, ADMIN_EMAIL=ADMIN["email"], ADMIN_PASSWORD=ADMIN["password"])
    server = subprocess.Popen([os.environ["PROGRAM"]], env=settings, stderr=open("server.log", "a"))
    for _ in range(300):
        try:
            connection = http.client.HTTPConnection("127.0.0.1", PORT, timeout=30)
            connection.connect()
            return server, connection
        except OSError:
            time.sleep(0.1)
    server.kill()
    raise SystemExit("The server didn't start.")


def post(name, arguments):
    global cookie
    headers = {
        "content-type": "application/json",
        "origin": f"http://127.0.0.1:{PORT}",
        "idempotency-key": str(uuid.uuid4()),
        "cookie": cookie,
    }
    connection.request("POST", f"/_calls/{name}", json.dumps(arguments), headers)
    reply = connection.getresponse()
    body = reply.read()
    if given := reply.headers.get_all("set-cookie"):
        cookie = "; ".join(line.split(";")[0] for line in given)
    return reply.status, body


def call(name, **arguments):
    status, body = post(name, arguments)
    assert status == 200, (name, status, body)
    return json.loads(body)


def timed(name, **arguments):
    began = time.monotonic()
    result = call(name, **arguments)
    seconds = time.monotonic() - began
    print(f"{name}: {seconds:.3f} s")
    assert seconds < 5, f"{name} is too slow."
    return result


# Gives copies of `value`, each with `text` in place of one of its strings.
def with_each_string(value, text):
    if isinstance(value, str):
        yield text
    elif isinstance(value, dict):
        for key, part in value.items():
            for changed in with_each_string(part, text):
                yield {**value, key: changed}


# The call may be answered or refused, but has to be quick, up to the largest body that's let in.
def lengthened(name, /, **arguments):
    for count in [100, 10_000, 100_000]:
        for joint in [" ", ",", ",stage:"]:
            text = joint.join(f"{number:x}" for number in range(count))
            for longer in with_each_string(arguments, text):
                began = time.monotonic()
                status, _ = post(name, longer)
                seconds = time.monotonic() - began
                assert status < 500 and seconds < 5, f"{name} took {seconds:.0f} s over {count} words."


def open_pile(name, wettest):
    limits = {"capacity": 10_000_000, "driest": 50, "wettest": wettest}
    return call("piles/open", settings={"name": name, "limits": limits})


# A hauler may have only 25 loads waiting, so they go onto a pile in batches.
def accept_loads(count, offer, pile_id):
    for _ in range(count // 25):
        for _ in range(25):
            call("loads/offer", offer=offer)
        for load in call("queue/waiting"):
            call("decisions/accept", seen=load, pile_id=pile_id)


server, connection = start()
try:
    call("account/sign_in", **ADMIN)
    call("materials/add_common")
    scraps = call("materials/list")[0]["id"]
    sump = open_pile("Sump", wettest=100)
    offer = {"material_id": scraps, "kg": 3_333, "day": time.strftime("%Y-%m-%d"), "note": "x" * 200}
    accept_loads(3_000, offer, sump)
    for load in timed("gate/expected")[:1_000]:
        call("gate/put_back", seen=load)

    # Heavy loads fill the sump again, so that no pile takes a waiting load by itself.
    for load in call("gate/expected")[:40]:
        call("gate/weigh_in", seen=load, portion={"kg": 86_683, "water": 80})
    for number in range(19):
        open_pile(f"Bay {number}", wettest=60)

    on_ground = {"kg": 40 * 86_683, "water": 40 * 86_683 * 80}
    assert timed("piles/list")[0]["ground"] == on_ground
    assert timed("gate/one", id=load["id"])["portion"]["kg"] == 86_683
    assert timed("queue/pairs") == []
    assert len(timed("outlook/of_waiting")) == 1_000
    assert len(timed("outlook/unmatched")) == 8
    assert len(timed("history/of_pile", pile_id=sump)) == 4_041
    assert timed("book/page", query={"search": "scraps", "sort": "hauler"})["page"]["total"] == 3_000
    assert len(timed("book/spreadsheet", query={}).splitlines()) == 3_001

    # These are the calls in which a hauler can send text, and two that a hauler is refused.
    for name in ["book/page", "book/spreadsheet"]:
        lengthened(name, query={"search": "", "filter": "", "sort": ""})
    lengthened("piles/one", id=sump)
    lengthened("loads/offer", offer=offer)
    lengthened("loads/cancel", seen=call("queue/waiting")[0])
    lengthened("account/join", name="Ann", code="", **ADMIN)
    lengthened("gate/one", id=load["id"])

    server.kill()
    server.wait()
    server, connection = start()
    assert call("piles/one", id=sump)["held"] == {"kg": 10_000_000, "water": 800_000_000}
    assert call("piles/one", id=sump)["ground"] == on_ground
finally:
    server.kill()
    server.wait()
