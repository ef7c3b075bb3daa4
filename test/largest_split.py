#!/usr/bin/env python3
# Splits an item that has the most parts, questions and drops until the load is full.
from service import *

ITEMS, PARTS, QUESTIONS, CHOICES, FEE, QUANTITY = 50, 24, 6, 10, 100_000_000, 1_000

server = start()
try:
    layout = example("yard.json")
    for container in layout["containers"]:
        container |= {"name": "n" * 500, "fee_cents": FEE}
    manager, ann = open_yard(layout), join("ann")
    choices = [{"id": f"a{at}", "text": "?"} for at in range(CHOICES)]
    questions = [{"id": f"q{at}", "text": "?", "choices": choices} for at in range(QUESTIONS)]
    parts = [
        {"id": f"part{at}", "name": "n" * 500, "materials": ["metal"], "questions": questions}
        for at in range(PARTS)
    ]
    for part in parts[1:]:
        part |= {"attached_to": "part0", "removal": {"how": "h" * 400}}
    call(manager, "PUT", "/catalog/machine", {"name": "n" * 500, "parts": parts})

    visit = start_visit(ann)
    call(ann, "POST", f"{visit}/items", {"kind": "machine", "quantity": QUANTITY})
    call(ann, "POST", f"{visit}/arrivals", {"place": "first"})
    for part in parts[1:]:
        which = {"item": 1, "part": part["id"]}
        for question in questions:
            call(ann, "POST", f"{visit}/answers", which | {"question": question["id"], "answer": "a0"})
        call(ann, "POST", f"{visit}/separations", which | {"joint": "removed"})
        call(ann, "POST", f"{visit}/drops", which | {"container": "metal"})

    for number in range(1, ITEMS):
        began = time.monotonic()
        split = call(ann, "POST", f"{visit}/items/{number}/split", {"quantity": QUANTITY - number})
        assert split == {"number": number + 1}
    print(f"the last split: {time.monotonic() - began:.3f} s", flush=True)
    assert send(ann, "POST", f"{visit}/items/{ITEMS}/split", {"quantity": 1})[1]["error"] == "load_full"

    # All of the items keep their old parts, and each part takes up a longer removal.
    removal = {"how": "w" * 500, "tools": [f"{number:010}" for number in range(32)]}
    for part in parts[1:]:
        part |= {"name": "n", "removal": removal}
    call(manager, "PUT", "/catalog/machine", {"name": "n" * 500, "parts": parts})
    began = time.monotonic()
    call(ann, "POST", f"{visit}/arrivals", {"place": "first"}, key="corrected")
    print(f"a write after new removals: {time.monotonic() - began:.3f} s", flush=True)

    server = restart(server)
    guide = call(ann, "GET", visit)
    assert [item["quantity"] for item in guide["items"]] == [1] * (ITEMS - 1) + [QUANTITY - ITEMS + 1]
    assert len(guide["dropped"]) == ITEMS * (PARTS - 1)
    assert guide["fees"]["dropped_cents"] == guide["fees"]["owed_cents"] == FEE * QUANTITY * (PARTS - 1)
    assert follow_guide(ann, visit)["fees"]["owed_cents"] == FEE * QUANTITY * PARTS
finally:
    kill(server)
