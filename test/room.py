#!/usr/bin/env python3
# Strangers list lamps until there's no room, and the residents who came before can still finish.
# The manager then removes the strangers, which makes room again.
from service import *

server = start(STET_MEMORY="256M")
try:
    manager = open_yard(example("yard.json"))
    residents = [join(f"resident-{number}") for number in range(20)]
    attendant = hire(manager, "otto")
    trips = [(resident, list_lamps(resident, 10)) for resident in residents]
    splitter = join("splitter")
    toys = start_visit(splitter)
    call(splitter, "POST", f"{toys}/items", {"kind": "toy", "quantity": 1000})

    strangers = fill_with_strangers()
    assert send(None, "POST", "/join", {"name": "late", "password": "a long password"})[0] == 507
    statuses = [send(splitter, "POST", f"{toys}/items/1/split", {"quantity": 1})[0] for _ in range(49)]
    items = call(splitter, "GET", toys)["items"]
    assert set(statuses) <= {201, 507} and 507 in statuses and len(items) == 1 + statuses.count(201)
    assert sum(item["quantity"] for item in items) == 1000
    for guide in together(lambda trip: follow_guide(*trip), trips):
        assert len(guide["dropped"]) == 40

    manager = log_in_manager()  # A login has to work with no room, too.
    largest = call(manager, "GET", "/accounts")["accounts"][0]
    assert largest == {"name": "stranger-0", "role": "resident", "visits": 100, "items": 5000}
    assert send(attendant, "GET", "/accounts")[0] == 403
    for name, stranger in strangers.items():
        call(manager, "DELETE", f"/accounts/{name}")
        assert send(stranger, "GET", "/visits")[0] == 401

    wait_for_room(residents[0])
finally:
    kill(server)
