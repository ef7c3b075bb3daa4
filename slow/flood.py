#!/usr/bin/env python3
# Once nothing new is let in, strangers store all they can by every other request. Listed loads can
# still be finished and paid for, theirs too. Run it in an empty folder, with PROGRAM and PORT set.
import sys
from pathlib import Path

sys.path.append(str(Path(__file__).resolve().parent.parent / "test"))
from service import *

MOST_TOOLS = {"tools": [f"{number:040}" for number in range(32)]}


def use_keys(stranger, visit):
    """Each write is stored under its idempotency key for a day."""
    try:
        for _ in range(2_000):
            call(stranger, "PUT", f"{visit}/tools", {"tools": []}, key=str(uuid.uuid4()))
    except NoRoom:
        pass


def grow(stranger, visit):
    """Makes a visit as large as it can get."""
    call(stranger, "PUT", f"{visit}/tools", MOST_TOOLS)
    call(stranger, "POST", f"{visit}/arrivals", {"place": "south"})
    for item in call(stranger, "GET", visit)["items"]:
        answers = [("base", "oil", "no"), ("shade", "material", "plastic"), ("battery", "present", "yes")]
        for part, question, answer in answers:
            given = {"item": item["number"], "part": part, "question": question, "answer": answer}
            call(stranger, "POST", f"{visit}/answers", given)
        drop = {"item": item["number"], "part": "base", "container": "electricals"}
        call(stranger, "POST", f"{visit}/drops", drop)


def flood(lamps_per_visit):
    layout = example("yard.json")
    for container in layout["containers"]:
        container["name"] = "n" * 500
    attendant = hire(open_yard(layout), "al")
    residents = [join(f"resident-{number}") for number in range(45)]
    trips = [(resident, list_lamps(resident, 10)) for resident in residents[:5]]
    accomplices = [(resident, start_visit(resident)) for resident in residents[5:]]

    strangers = fill_with_strangers(lamps_per_visit)
    together(lambda accomplice: use_keys(*accomplice), accomplices)
    for stranger in strangers.values():
        visits = call(stranger, "GET", "/visits")["visits"]
        together(lambda visit: grow(stranger, f"/visits/{visit['id']}"), visits)

    for guide in together(lambda trip: follow_guide(*trip), trips):
        assert len(guide["dropped"]) == 40

    bills = call(attendant, "GET", "/bills")["bills"]
    assert bool(bills) == (lamps_per_visit > 0)
    for bill in bills:
        pay_twice(attendant, bill["name"], bill["owed_cents"] // 2)


for lamps_per_visit in [50, 1, 0]:
    server = start(STET_MEMORY="128M", DATA=f"data/{lamps_per_visit}")
    try:
        flood(lamps_per_visit)
        print(f"passed with {lamps_per_visit} lamps in each visit", flush=True)
    finally:
        kill(server)
