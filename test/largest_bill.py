#!/usr/bin/env python3
# Runs a bill with the longest names, fees and quantities through the built server.
from service import *

NAME, PARTS, FEE, QUANTITY = "n" * 500, 24, 100_000_000, 1_000
CENTS = FEE * QUANTITY

server = start()
try:
    layout = example("yard.json")
    for container in layout["containers"]:
        container |= {"name": NAME, "fee_cents": FEE}
    manager, ann = open_yard(layout), join("ann")
    parts = [{"id": f"part{at}", "name": NAME, "materials": ["metal"]} for at in range(PARTS)]
    for part in parts[1:]:
        part["attached_to"] = "part0"
    call(manager, "PUT", "/catalog/machine", {"name": NAME, "parts": parts})

    for _ in range(3):
        visit = start_visit(ann)
        for _ in range(50):
            call(ann, "POST", f"{visit}/items", {"kind": "machine", "quantity": QUANTITY})
        guide = follow_guide(ann, visit)
    assert guide["next"]["text"] == "Pay an attendant 150000000000.00."

    days = {pay_twice(manager, "ann", CENTS)["at"][:10] for _ in range(150)}
    call(manager, "POST", "/receipts/1/void")

    server = restart(server)
    bill = call(ann, "GET", "/bill")
    assert bill["owed_cents"] == CENTS and len(bill["charges"]) == len(bill["receipts"]) == 100
    assert bill["charges"][0]["piece"] == f"{NAME}: {' + '.join([NAME] * PARTS)}"
    tills = [call(manager, "GET", f"/takings/{day}")["takings"] for day in days]
    assert sum(row["cash_cents"] for till in tills for row in till) == 149 * CENTS
finally:
    kill(server)
