#!/usr/bin/env python3
# Runs the largest yard and load that the limits allow through the built server, and checks that a
# drop outlasts a kill.
import random
import time

from service import call, join, kill, log_in_manager, restart, start, start_visit

PLACES, LANES, CONTAINERS, ITEMS, PARTS, QUESTIONS, LABELS = 60, 200, 100, 50, 24, 6, 32
MATERIALS = [f"m{number}" for number in range(250)]
CONTAMINANTS = [f"d{number}" for number in range(LABELS + 1)]
rng = random.Random(1)


def largest_yard():
    """Side lanes that each pass two bays, with shortcuts between them, so it takes many laps."""
    last = PLACES - 1
    joins = {(last, 0)}
    for bay in range(1, last, 2):
        joins |= {(0, bay), (bay, bay + 1), (bay + 1, last)}
    while len(joins) < LANES:
        joins.add(tuple(rng.sample(range(PLACES), 2)))
    return {
        "places": [{"id": f"p{at}", "name": "Bay"} for at in range(PLACES)],
        "lanes": [
            {"from": f"p{a}", "to": f"p{b}", "meters": rng.randint(1, 100_000)}
            for a, b in sorted(joins)
        ],
        "containers": [
            {
                "id": f"c{at}",
                "name": "Container",
                "place": f"p{at % PLACES}",
                "grade": rng.choice(["sorted", "mixed", "waste"]),
                "is_compactor": at % 2 == 0,
                "materials": rng.sample(MATERIALS, LABELS - 2) + [f"only-{at}", "common"],
                "tolerates": rng.sample(CONTAMINANTS, LABELS),
                "fee_cents": rng.choice([0, 100_000_000]),
            }
            for at in range(CONTAINERS)
        ],
    }


def question(number):
    """With three labels in each, a description has nearly as many as it may."""
    choices = [
        {"id": f"a{at}", "text": "?", "contaminants": rng.sample(CONTAMINANTS, count)}
        for at, count in enumerate([1, 2])
    ]
    return {"id": f"q{number}", "text": "?", "choices": choices}


def rare_material():
    """Either one container accepts it, or about a dozen do."""
    return rng.choice([f"only-{rng.randrange(CONTAINERS)}", rng.choice(MATERIALS)])


def description(question_count):
    parts = []
    for at in range(PARTS):
        material = "common" if question_count else rare_material()
        part = {"id": f"part{at}", "name": "Part", "materials": [material]}
        part["questions"] = [question(number) for number in range(question_count)]
        if at > 0:
            part |= {"attached_to": f"part{rng.randrange(at)}", "removal": {"how": "Pull."}}
        parts.append(part)
    return {"name": "Machine", "parts": parts}


def full_load(manager, resident, question_count):
    """Starts a visit with as many items as it can have, and returns its path."""
    visit = start_visit(resident)
    for number in range(ITEMS):
        kind = f"kind-{question_count}-{number}"
        call(manager, "PUT", f"/catalog/{kind}", description(question_count))
        call(resident, "POST", f"{visit}/items", {"kind": kind, "quantity": 1000})
    return visit


def listed_parts(guide):
    entries = [drop for stop in guide["stops"] for drop in stop["drops"]]
    entries += guide["dropped"] + guide["take_home"]
    return sorted((each["piece"]["item"], part) for each in entries for part in each["piece"]["parts"])


def timed(label, action):
    began = time.monotonic()
    result = action()
    print(f"{label}: {time.monotonic() - began:.3f} s", flush=True)
    return result


server = start()
try:
    manager, ann = log_in_manager(), join("ann")
    call(manager, "PUT", "/yard", largest_yard())
    everything = sorted((item + 1, f"part{at}") for item in range(ITEMS) for at in range(PARTS))

    visit = full_load(manager, ann, QUESTIONS)
    guide = timed("the most questions", lambda: call(ann, "GET", visit))
    assert listed_parts(guide) == everything and guide["questions"]

    visit = full_load(manager, ann, 0)
    guide = timed("the most stops", lambda: call(ann, "GET", visit))
    assert listed_parts(guide) == everything and len(guide["stops"]) == PLACES
    call(ann, "POST", f"{visit}/laps", {"laps": guide["laps"]})

    stop = guide["stops"][0]
    piece, container = stop["drops"][0]["piece"], stop["drops"][0]["container"]["id"]
    for separation in guide["separations"]:
        if separation["item"] == piece["item"]:
            report = {"item": piece["item"], "part": separation["part"], "joint": "removed"}
            call(ann, "POST", f"{visit}/separations", report)
    call(ann, "POST", f"{visit}/arrivals", {"place": stop["place"]["id"]})
    drop = {"item": piece["item"], "part": piece["part"], "container": container}
    timed("drop", lambda: call(ann, "POST", f"{visit}/drops", drop))

    # Every part of the half-unloaded item changes, to list as many labels as it can.
    kind = guide["items"][piece["item"] - 1]["kind"]
    call(manager, "PUT", f"/catalog/{kind}", description(QUESTIONS))
    guide = timed("the most changes", lambda: call(ann, "GET", visit))
    assert "description_changed" in [each["reason"] for each in guide["take_home"]]

    server = timed("restart", lambda: restart(server))
    guide = call(ann, "GET", visit)
    assert [each["piece"] for each in guide["dropped"]] == [piece]
    assert listed_parts(guide) == everything

    server.terminate()
    assert server.wait(20) == 0
finally:
    kill(server)
