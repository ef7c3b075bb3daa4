#!/usr/bin/env python3
# Strangers list lamps until there's no room, and the residents who came before can still finish.
from service import *

server = start(STET_MEMORY="256M")
try:
    manager = open_yard(example("yard.json"))
    residents = [join(f"resident-{number}") for number in range(20)]
    trips = [(resident, list_lamps(resident, 10)) for resident in residents]

    strangers = fill_with_strangers()
    assert send(None, "POST", "/join", {"name": "late", "password": "a long password"})[0] == 507
    for guide in together(lambda trip: follow_guide(*trip), trips):
        assert len(guide["dropped"]) == 40
finally:
    server.kill()
