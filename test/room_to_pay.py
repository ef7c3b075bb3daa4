#!/usr/bin/env python3
# Strangers list lamps until there's no room, and the loads that were listed before can still be
# dropped, charged and paid for.
from service import *


def list_toys(resident):
    visit = start_visit(resident)
    for _ in range(10):
        call(resident, "POST", f"{visit}/items", {"kind": "toy"})
    return resident, visit


server = start(STET_MEMORY="256M")
try:
    al = hire(open_yard(example("yard.json")), "al")
    names = [f"resident-{number}" for number in range(20)]
    trips = [list_toys(join(name)) for name in names]

    fill_with_strangers()
    for guide in together(lambda trip: follow_guide(*trip), trips):
        assert guide["next"]["step"] == "pay" and guide["fees"]["owed_cents"] == 2_000

    for name, (resident, visit) in zip(names, trips):
        pay_twice(al, name, 500)
        receipt = call(al, "POST", f"/bills/{name}/payments", {"cents": 1_500, "method": "card"})
        assert call(resident, "GET", visit)["next"]["step"] == "done"
    assert receipt["number"] == 40
finally:
    kill(server)
