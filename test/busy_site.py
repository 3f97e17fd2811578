#!/usr/bin/env python3
# Fills the built server as a large site would, with 3,008 loads, 1,008 of them waiting, and 20 piles.
# No two waiting loads go together, and nearly every wet one is passed over for a group, which are the
# longest searches. Each screen's query has to answer in good time, however long its request, and the
# figures have to be the same after a kill.
import datetime, time, timeit
from client import Client, running

ADMIN = {"email": "admin@example.com", "password": "a-long-password"}
SETTINGS = {"ADMIN_EMAIL": ADMIN["email"], "ADMIN_PASSWORD": ADMIN["password"]}
TODAY = datetime.date.today()

admin = Client()
call, post = admin.call, admin.post


def timed(name, **arguments):
    began = time.monotonic()
    result = call(name, **arguments)
    seconds = time.monotonic() - began
    print(f"{name}: {seconds:.3f} s")
    assert seconds < 5, f"{name} is too slow."
    return result


# All of a screen's queries, one after another, get a second. The best of three tries counts, since
# other scripts run beside this one.
def check_screens(pile_id):
    frame = {"account/my_name": {}, "account/is_manager": {}, "queue/size": {}, "materials/list": {}}
    typed = {"portion": {"kg": 3_333, "water": 80}}
    screens = {
        "yard": {"piles/list": {}, "recovery/forecasts": {}, "gate/expected": {}, "outlook/unmatched": {}},
        "queue": {"piles/list": {}, "queue/waiting": {}, "queue/pairs": {}, "queue/groups": {}, "outlook/of_waiting": {}},
        "my loads": {"piles/list": {}, "loads/mine": {}, "outlook/of_waiting": {}, "outlook/of_offer": typed},
        "pile": {"piles/one": {"id": pile_id}, "recovery/forecasts": {}, "queue/waiting": {}, "history/of_pile": {"pile_id": pile_id}},
    }
    for screen, queries in screens.items():
        tries = timeit.repeat(
            lambda: [call(name, **arguments) for name, arguments in (frame | queries).items()], number=1, repeat=3
        )
        print(f"{screen}: {min(tries):.3f} s")
        assert min(tries) < 1, f"The {screen} screen is too slow."


# Gives copies of `value`, each with `text` in place of one of its strings.
def with_each_string(value, text):
    if isinstance(value, str):
        yield text
    elif isinstance(value, dict):
        for key, part in value.items():
            for changed in with_each_string(part, text):
                yield {**value, key: changed}


# The call may be answered or refused, but has to be quick, up to the largest body that's let in.
def lengthened(name, /, **arguments):
    for count in [100, 10_000, 100_000]:
        for joint in [" ", ",", ",stage:"]:
            text = joint.join(f"{number:x}" for number in range(count))
            for longer in with_each_string(arguments, text):
                began = time.monotonic()
                status, _ = post(name, longer)
                seconds = time.monotonic() - began
                assert status < 500 and seconds < 5, f"{name} took {seconds:.0f} s over {count} words."


def open_pile(name, wettest):
    limits = {"capacity": 10_000_000, "driest": 50, "wettest": wettest}
    return call("piles/open", settings={"name": name, "limits": limits})


def days_ahead(count):
    return str(TODAY + datetime.timedelta(count))


# A hauler may have only 25 loads waiting, so they go onto a pile in batches. They're spread over
# the coming year, in order.
def accept_loads(count, offer, pile_id):
    for batch in range(0, count, 25):
        for number in range(batch, batch + 25):
            call("loads/offer", offer=offer | {"day": days_ahead(number * 360 // count)})
        for load in call("queue/waiting"):
            call("decisions/accept", seen=load, pile_id=pile_id)


with running(**SETTINGS):
    call("account/sign_in", **ADMIN)
    call("materials/add_common")
    materials = {it["details"]["name"]: it for it in call("materials/list")}
    scraps = materials["Food scraps"]["id"]
    sump = open_pile("Sump", wettest=100)
    offer = {"material_id": scraps, "kg": 3_333, "day": time.strftime("%Y-%m-%d"), "note": "x" * 200}
    accept_loads(3_000, offer, sump)
    for _ in range(8):
        call("loads/offer", offer=offer | {"material_id": materials["Wood chips"]["id"], "kg": 250, "note": "🪵" * 200})
    for load in timed("gate/expected")[:1_000]:
        call("gate/put_back", seen=load)

    # Heavy loads fill the sump again, so that no pile takes a waiting load by itself.
    for load in call("gate/expected")[:40]:
        call("gate/weigh_in", seen=load, portion={"kg": 86_683, "water": 80})
    bays = [open_pile(f"Bay {number}", wettest=60) for number in range(19)]

    on_ground = {"kg": 40 * 86_683, "water": 40 * 86_683 * 80}
    assert timed("piles/list")[0]["ground"] == on_ground
    assert timed("gate/one", id=load["id"])["portion"]["kg"] == 86_683
    assert timed("queue/pairs") == []
    assert len(timed("outlook/of_waiting")) == 1_008
    assert [len(group["loads"]) for group in timed("queue/groups")] == [9] * 19
    assert len(timed("outlook/unmatched")) == 8
    assert len(timed("history/of_pile", pile_id=sump)) == 4_041
    assert timed("book/page", query={"search": "scraps", "sort": "hauler"})["page"]["total"] == 3_000
    assert len(timed("book/spreadsheet", query={}).splitlines()) == 3_009
    check_screens(sump)

    # These are the calls in which a hauler can send text, and two that a hauler is refused.
    for name in ["book/page", "book/spreadsheet"]:
        lengthened(name, query={"search": "", "filter": "", "sort": ""})
    lengthened("piles/one", id=sump)
    lengthened("loads/offer", offer=offer)
    lengthened("loads/cancel", seen=call("queue/waiting")[0])
    lengthened("account/join", name="Ann", code="", **ADMIN)
    lengthened("gate/one", id=load["id"])

    # Drier scraps make a pair of every load, and the largest group for every bay.
    details = materials["Food scraps"]["details"]
    call("materials/update", id=scraps, change={"was": details, "now": details | {"water": 61}})
    check_screens(sump)
    group = timed("queue/groups")[0]["loads"]
    assert len(group) == 30
    assert post("decisions/accept_group", {"seen": call("queue/waiting"), "pile_id": bays[0]})[0] == 400
    timed("decisions/accept_group", seen=group, pile_id=bays[0])

with running(**SETTINGS):
    admin.reconnect()
    assert call("piles/one", id=sump)["held"] == {"kg": 10_000_000, "water": 800_000_000}
    assert call("piles/one", id=sump)["ground"] == on_ground
    assert call("piles/one", id=bays[0])["held"]["kg"] == 22 * 3_333 + 8 * 250

    # With one load found bone-dry and the sump kept at 79-100%, the heap needs 1,041 of its 1,960.
    call("gate/weigh_in", seen=call("gate/one", id=load["id"]), portion={"kg": 86_683, "water": 0})
    settings = {"name": "Sump", "limits": {"capacity": 10_000_000, "driest": 50, "wettest": 100}}
    narrower = settings | {"limits": settings["limits"] | {"driest": 79}}
    call("piles/update", id=sump, change={"was": settings, "now": narrower})
    last_needed = 1_000 + 40 + 1_040
    assert timed("recovery/forecasts") == {sump: {"back_on": days_ahead(last_needed * 360 // 3_000)}}
    check_screens(sump)

    # Without that load, the heap is back in range.
    timed("gate/put_back", seen=call("gate/one", id=load["id"]))
    assert call("piles/one", id=sump)["ground"] == {"kg": 39 * 86_683, "water": 39 * 86_683 * 80}
    assert call("recovery/forecasts") == {}
