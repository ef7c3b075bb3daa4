#!/usr/bin/env python3
# Strangers fill the room with idempotency keys and delete their visits. The manager finds them by
# their keys, and removes them. Run it in an empty folder, with PROGRAM and PORT set.
import sys
from pathlib import Path

sys.path.append(str(Path(__file__).resolve().parent.parent / "test"))
from service import *


def flood(stranger, visit):
    connection = http.client.HTTPConnection("127.0.0.1", PORT, timeout=30)
    headers = {"Content-Type": "application/json", "Authorization": f"Bearer {stranger}"}
    for _ in range(99_600):
        key = {"Idempotency-Key": str(uuid.uuid4())}
        connection.request("PUT", f"{visit}/tools", b'{"tools":[]}', headers | key)
        response = connection.getresponse()
        response.read()
        assert response.status in [204, 507]
    call(stranger, "DELETE", visit)


server = start(STET_MEMORY="256M")
try:
    manager, ann = open_yard(example("yard.json")), join("ann")
    visit = list_lamps(ann, 1)
    strangers = {f"stranger-{number}": join(f"stranger-{number}") for number in range(8)}
    trips = [(stranger, start_visit(stranger)) for stranger in strangers.values()]
    together(lambda trip: flood(*trip), trips)
    assert send(ann, "POST", "/visits", {"tools": []})[0] == 507
    call(ann, "POST", f"{visit}/arrivals", {"place": "first"}, key="arrival")

    holders = call(manager, "GET", "/accounts")["key_holders"]
    print(holders, flush=True)
    assert {holder["name"] for holder in holders[:8]} == set(strangers)
    for holder in holders[:8]:
        call(manager, "DELETE", f"/accounts/{holder['name']}")
    wait_for_room(ann)
finally:
    kill(server)
