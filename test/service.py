# What the scripts share. The program's path is in PROGRAM, and a free port is in PORT.
import http.client
import json
import os
import socket
import subprocess
import time
import uuid
from concurrent.futures import ThreadPoolExecutor
from pathlib import Path

PORT = int(os.environ["PORT"])
MANAGER = {"name": "max", "password": "a long password"}


def start(**settings):
    """Starts the server, and waits until it's listening."""
    settings |= {"MANAGER_NAME": MANAGER["name"], "MANAGER_PASSWORD": MANAGER["password"]}
    with open("server.log", "a") as log:
        server = subprocess.Popen([os.environ["PROGRAM"]], env={**os.environ, **settings}, stderr=log)
    while server.poll() is None:
        try:
            socket.create_connection(("127.0.0.1", PORT)).close()
            return server
        except ConnectionRefusedError:
            time.sleep(0.05)
    raise AssertionError("the server didn't start", Path("server.log").read_text()[-2000:])


def kill(server):
    server.kill()
    server.wait()


def restart(server):
    """Kills the server, and returns a new one that has its data and the default settings."""
    kill(server)
    return start()


def send(token, method, path, body=None, key=None):
    """Returns the reply's status and its JSON body."""
    headers = {"Content-Type": "application/json"}
    if token:
        headers["Authorization"] = f"Bearer {token}"
    if key:
        headers["Idempotency-Key"] = key
    connection = http.client.HTTPConnection("127.0.0.1", PORT, timeout=30)
    sent = None if body is None else json.dumps(body, separators=(",", ":"))
    connection.request(method, path, sent, headers)
    response = connection.getresponse()
    text = response.read()
    connection.close()
    return response.status, json.loads(text) if text else None


class NoRoom(Exception):
    """The server answered 507."""


def call(token, method, path, body=None, key=None):
    """Returns the reply's JSON body, and fails unless the request succeeds."""
    status, reply = send(token, method, path, body, key)
    if status == 507:
        raise NoRoom(method, path, reply)
    assert status < 300, (method, path, status, reply)
    return reply


def example(name):
    return json.loads((Path(__file__).resolve().parent.parent / "examples" / name).read_text())


def log_in_manager():
    return call(None, "POST", "/login", MANAGER)["token"]


def open_yard(layout):
    """Describes the yard, the lamp and the toy, and returns the manager's token."""
    manager = log_in_manager()
    call(manager, "PUT", "/yard", layout)
    call(manager, "PUT", "/catalog/lamp", example("lamp.json"))
    call(manager, "PUT", "/catalog/toy", example("toy.json"))
    return manager


def join(name):
    return call(None, "POST", "/join", {"name": name, "password": "another long password"})["token"]


def hire(manager, name):
    """Returns a new attendant's token."""
    token = join(name)
    call(manager, "PUT", "/roles", {"name": name, "role": "attendant"})
    return token


def start_visit(resident, tools=()):
    """Returns the new visit's path."""
    return "/visits/" + call(resident, "POST", "/visits", {"tools": tools})["id"]


def list_lamps(resident, count):
    """Starts a visit with that many lamps, and returns its path."""
    visit = start_visit(resident, ["cutters", "screwdriver"])
    for _ in range(count):
        call(resident, "POST", f"{visit}/items", {"kind": "lamp"})
    return visit


def together(action, arguments):
    with ThreadPoolExecutor(8) as pool:
        return list(pool.map(action, arguments))


def fill_with_strangers(lamps_per_visit=50):
    """Strangers join one by one and start 100 visits each, until one gets 507. Returns their tokens
    by name."""
    strangers = {}
    try:
        for number in range(500):
            stranger = strangers[f"stranger-{number}"] = join(f"stranger-{number}")
            together(lambda _: list_lamps(stranger, lamps_per_visit), range(100))
    except NoRoom:
        return strangers
    raise AssertionError("there's no end to the room")


def wait_for_room(resident):
    """Fails unless she can start a visit with a lamp within a minute."""
    deadline = time.monotonic() + 60
    while True:
        try:
            return list_lamps(resident, 1)
        except NoRoom:
            assert time.monotonic() < deadline
            time.sleep(0.5)


def follow_guide(resident, visit):
    """Does what the guide says until she has left, and returns the last guide."""
    for _ in range(1000):
        guide = call(resident, "GET", visit)
        step = guide["next"]["step"]
        if step in ["pay", "done"]:
            return guide
        route, body = request_for(step, guide)
        call(resident, "POST", f"{visit}/{route}", body, key=str(uuid.uuid4()))
    raise AssertionError("the visit never ends")


def pay_twice(attendant, name, cents):
    """Sends a payment twice with one key, and returns the receipt, which has to be the same."""
    payment, key = {"cents": cents, "method": "cash"}, str(uuid.uuid4())
    first, second = [call(attendant, "POST", f"/bills/{name}/payments", payment, key) for _ in range(2)]
    assert first == second
    return first


def request_for(step, guide):
    if step == "answer":
        asked = guide["questions"][0]
        answer = "no" if asked["question"] == "oil" else asked["choices"][0]["id"]
        return "answers", {name: asked[name] for name in ["item", "part", "question"]} | {"answer": answer}
    if step == "take_apart":
        separation = guide["separations"][0]
        return "separations", {"item": separation["item"], "part": separation["part"], "joint": "removed"}
    if step == "confirm_laps":
        return "laps", {"laps": guide["laps"]}
    if step == "drive":
        directions = guide["stops"][0]["directions"] if guide["stops"] else guide["way_out"]
        return "arrivals", {"place": directions[-1]["to"]}
    if step == "drop":
        drop = guide["stops"][0]["drops"][0]
        piece = drop["piece"]
        return "drops", {"item": piece["item"], "part": piece["part"], "container": drop["container"]["id"]}
    assert step == "finish"
    return "finish", None
