#!/usr/bin/env python3
"""Starts the built server with no data, fills it with 300 places and 10,000 reports, checks what it
then shows, and prints how long each of its large queries takes. Then a crowd corrects one address,
and a member adds the longest form to a place that's already listed."""
import time

from helpers.server import Client, joined, running_server, signed_in

TEAMS = 6
PLACES_PER_TEAM = 50  # This keeps each member under her daily limit.
CROWD = 60


def fill(team):
    """One member adds places, three back each detail, and two then change the phone number."""
    adder, *checkers = [joined(f"member-{team}-{number}") for number in range(4)]
    for number in range(PLACES_PER_TEAM):
        place = {
            "title": f"Shop {team}-{number}",
            "kind": "Shops",
            "address": f"{number} Elm Street",
            "phone": "555 0100",
            "hours": "Mon–Fri 09:00–17:00; Sat 10:00–14:00",
            "website": "shop.example",
            "entrance": "Step-free",
        }
        place_id = adder.call("places/add", place=place)
        for member in checkers:
            for field, value in {**place, "status": "In business"}.items():
                member.call("reports/add", place_id=place_id, field=field, value=value)
        for member in checkers[:2]:
            member.call("reports/add", place_id=place_id, field="phone", value="555 0199")


def timed(client, name, /, **arguments):
    started = time.monotonic()
    result = client.call(name, **arguments)
    print(f"{name}: {(time.monotonic() - started) * 1000:.0f} ms")
    return result


def check():
    for team in range(TEAMS):
        fill(team)

    details = [dict(place["details"]) for place in timed(Client(), "places/list")]
    assert len(details) == TEAMS * PLACES_PER_TEAM
    assert {place["phone"]["value"] for place in details} == {"555 0199"}
    assert {detail["mark"] for place in details for detail in place.values()} == {"twice_checked"}

    admin = signed_in("admin")
    assert timed(admin, "checks/count") == 0
    assert timed(admin, "checks/list") == []
    assert len(timed(admin, "desk/reports")) == 1000
    assert timed(admin, "desk/waiting_groups") == []
    check_crowd(admin)
    check_longest_form(admin)


def check_crowd(admin):
    """Each gives the longest address with other words abbreviated, so every two are close."""
    place_id = admin.call("places/list")[0]["id"]
    addresses = [" ".join("Ln" if number >> i & 1 else "Lane" for i in range(24)) for number in range(CROWD)]
    for number, address in enumerate(addresses):
        member = joined(f"crowd-{number}")
        member.call("reports/add", place_id=place_id, field="address", value=address)

    [group] = timed(admin, "desk/waiting_groups")
    assert [len(it["close_to"]) for it in group["corrections"]] == [CROWD - 1] * CROWD
    assert timed(member, "checks/count") == 1
    questions = dict(timed(member, "questions/at_place", place_id=place_id))["address"]
    assert [it["other"]["value"] for it in questions] == addresses[:-1]
    for reader, listed, sealed in [(admin, 4 + CROWD, 0), (member, 5, CROWD - 1)]:
        history = timed(reader, "history/list", place_id=place_id, field="address")
        assert (len(history["entries"]), history["sealed_count"]) == (listed, sealed)

    timed(admin, "keeping/set_paired", place_id=place_id, field="address", one=4, other=5, is_paired=True)
    timed(member, "questions/deny", question=questions[1])
    timed(member, "questions/take_up", question=questions[0])
    assert dict(admin.call("places/one", id=place_id)["details"])["address"]["value"] == addresses[0]


def check_longest_form(admin):
    """Every detail is filled in, and the typed ones are as long as they may be."""
    days = ["Mon", "Tue", "Wed", "Thu", "Fri", "Sat", "Sun"]
    spans = ", ".join(f"{hour}:00–{hour}:30" for hour in range(10, 13))
    listed = {"title": "é" * 120, "kind": "Shops", "address": "ß" * 120}
    form = listed | {
        "phone": "+" + "1" * 15,
        "hours": "; ".join(f"{day} 0{i}:00–0{i}:30, {spans}" for i, day in enumerate(days[:6])),
        "website": "w" * 112 + ".example",
        "entrance": "Step-free",
    }
    place_id = timed(admin, "places/add", place=listed)
    for name, outcome in [("first-form", "waiting"), ("second-form", "changed")]:
        member = joined(name)
        assert timed(member, "places/only_match", place=form)["id"] == place_id
        told = dict(timed(member, "places/add_details", shown_id=place_id, place=form))
        assert told == {field: "backed" if field in listed else outcome for field in form}


with running_server():
    check()
