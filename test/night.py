#!/usr/bin/env python3
# Runs the built server over real sockets: several telescopes at once, a night of corrections, the
# largest report, the longest session, a full history, a kill and a rejection. PROGRAM is the server,
# and PORT is a free port.
import http.client
import json
import math
import os
import random
import socket
import subprocess
import time
from concurrent.futures import ThreadPoolExecutor

PORT = int(os.environ["PORT"])
ADMIN = {"name": "vera", "password": "a long password"}


def start():
    settings = {"ADMIN_NAME": ADMIN["name"], "ADMIN_PASSWORD": ADMIN["password"]}
    with open("server.log", "a") as log:
        server = subprocess.Popen([os.environ["PROGRAM"]], env={**os.environ, **settings}, stderr=log)
    while server.poll() is None:
        try:
            socket.create_connection(("127.0.0.1", PORT)).close()
            return server
        except ConnectionRefusedError:
            time.sleep(0.05)
    raise AssertionError("the server didn't start")


class Client:
    def __init__(self, token=None):
        self.headers = {"Content-Type": "application/json"}
        if token:
            self.headers["Authorization"] = f"Bearer {token}"

    def call(self, method, path, body=None, status=200):
        connection = http.client.HTTPConnection("127.0.0.1", PORT, timeout=30)
        connection.request(method, path, None if body is None else json.dumps(body), self.headers)
        response = connection.getresponse()
        reply = json.load(response)
        connection.close()
        assert response.status == status, (method, path, response.status, reply)
        return reply


class Telescope(Client):
    """A controller, with gears that have 120 steps of slack."""

    def __init__(self, astronomer, name, **entered):
        focuser = {"min_position": 0, "max_position": 50_000, "backlash": 150}
        setup = {"focuser": focuser, "step": 100, "max_exposures": 200, **entered}
        trusted = {"position": 20_000, "filter": "R", "temperature": 12}
        astronomer.call("POST", "/telescopes", {"name": name, "setup": setup, "trusted": trusted}, 201)
        self.path = f"/telescopes/{name}"
        super().__init__(astronomer.call("POST", f"{self.path}/key", {}, 201)["key"])
        self.optics = 0
        self.moves = None

    def drive(self, moves):
        self.moves = moves
        for motor in moves:
            assert 0 <= motor <= 50_000
            self.optics = min(max(self.optics, motor - 120), motor)

    def correct(self, filter_name, temperature):
        """Moves the focuser, unless it's there already. Returns the reasons to refocus."""
        reply = self.call("PUT", f"{self.path}/correction", {"filter": filter_name, "temperature": temperature})
        if reply["next"]["moves"] != self.moves:
            self.drive(reply["next"]["moves"])
        return reply["refocus"]

    def focus(self, filter_name, temperature, star_sizes):
        """Runs a session, in which star_sizes is given where the optics are. Returns its summary."""
        conditions = {"filter": filter_name, "temperature": temperature}
        reply = self.call("POST", f"{self.path}/sessions", conditions, 201)
        while True:
            order = reply["next"]
            self.drive(order["moves"])
            if order["action"] == "hold":
                return reply["session"]
            report = {"position": self.moves[-1], "temperature": temperature, "star_sizes": star_sizes(self.optics)}
            reply = self.call("PUT", f"{self.path}/sessions/{order['session']}/exposures/{order['exposure']}", report)


def size(defocus):
    return math.hypot(2.5, 0.025 * defocus)


def observe_through_cloud(telescope):
    rng = random.Random(telescope.path)
    for hour in range(12):
        filter_name, offset = [("R", 0), ("B", 400), ("I", -250)][hour % 3]
        best = 20_100 + offset - 60 * hour

        def stars(optics):
            count = 0 if rng.random() < 0.15 else 30
            return [size(optics - best) * rng.gauss(1, 0.08) for _ in range(count)]

        assert telescope.focus(filter_name, 12 - hour, stars)["status"] == "focused"
        assert abs(telescope.optics - best) < 30
    learned = telescope.call("GET", f"{telescope.path}/learning")
    offsets = learned["filter_offsets"]
    assert abs(learned["steps_per_degree"] - 60) < 5, learned
    assert abs(offsets["B"] - offsets["R"] - 400) < 25, learned


OFFSETS = {"R": 0, "V": 100, "I": -250, "Ha": 1600}


def observe_with_corrections(telescope):
    sessions = 0
    for number in range(240):
        filter_name, offset = list(OFFSETS.items())[number % 4]
        temperature = 12 - number / 20
        best = 19_880 + offset + 60 * (temperature - 12)
        if telescope.correct(filter_name, temperature):
            session = telescope.focus(filter_name, temperature, lambda optics: [size(optics - best)] * 9)
            assert session["status"] == "focused", session
            sessions += 1
        assert size(telescope.optics - best) < 1.1 * size(0), number
    assert sessions == 5


def send_the_most_stars_for_the_longest_session(telescope):
    stars = [3 + random.random() / 10 for _ in range(10_000)]
    session = telescope.focus("R", 12, lambda _: stars)
    assert (session["reason"], session["exposure_count"]) == ("out_of_exposures", 200), session
    assert telescope.optics == 20_000 - 120
    path = f"{telescope.path}/sessions/{session['id']}"
    too_many = {"position": 0, "temperature": 0, "star_sizes": stars + [3]}
    telescope.call("PUT", f"{path}/exposures/201", too_many, 400)
    return path


def fill_the_history_with_different_filters(astronomer, telescope):
    for number in range(505):
        session = telescope.focus(f"{number:032}", 12, lambda optics: [size(optics - 19_880)] * 5)
        assert session["status"] == "focused", session
    assert len(telescope.call("GET", f"{telescope.path}/learning")["filter_offsets"]) == 500

    setup = astronomer.call("GET", telescope.path)["setup"]
    setup["filter_offsets"] = {f"{number:032}": (-1) ** number * 10**9 for number in range(473, 505)}
    astronomer.call("PATCH", telescope.path, {"setup": setup})

    # One filter is at the far end of the learned chain, and the other has an entered offset.
    assert telescope.correct(f"{5:032}", 12) == [] and telescope.moves[-1] == 20_000
    assert telescope.correct(f"{503:032}", 12) == ["out_of_reach"] and telescope.moves == [0, 150]


def accept_a_wrong_focus(astronomer, telescope):
    """Returns the path that rejects it, and what had been learned before it."""
    learned = astronomer.call("GET", f"{telescope.path}/learning")
    session = telescope.focus("R", 11, lambda optics: [size(optics - 20_180)] * 5)
    assert session["best_focus"]["position"] == 20_300, session
    return f"{telescope.path}/sessions/{session['id']}/reject", learned


server = start()
try:
    vera = Client(Client().call("POST", "/login", ADMIN)["token"])
    with ThreadPoolExecutor(8) as pool:
        longest = pool.submit(send_the_most_stars_for_the_longest_session, Telescope(vera, "flat"))
        nights = [pool.submit(observe_through_cloud, Telescope(vera, f"dome-{n}")) for n in range(6)]
        busy = Telescope(vera, "busy")
        history = pool.submit(fill_the_history_with_different_filters, vera, busy)
        known = Telescope(vera, "known", steps_per_degree=50, filter_offsets=OFFSETS)
        for work in [longest, history, pool.submit(observe_with_corrections, known), *nights]:
            work.result()

    rejection, learned = accept_a_wrong_focus(vera, busy)
    assert busy.correct(f"{5:032}", 11) == ["unknown_filter"]

    paths = [longest.result(), "/telescopes", "/telescopes/busy/sessions?limit=200", "/telescopes/dome-0/learning"]
    paths += ["/telescopes/known/next", "/telescopes/busy/next"]
    before = [vera.call("GET", path) for path in paths]
    server.kill()
    server.wait()
    server = start()
    assert [vera.call("GET", path) for path in paths] == before

    # The focus that the wrong one pushed out of the full history comes back.
    assert vera.call("POST", rejection)["trusted"]["position"] == 20_000
    assert vera.call("POST", rejection, {}, 409)["error"] == "not_rejectable"
    assert vera.call("GET", "/telescopes/busy/learning") == learned and learned["focuses"] == 500
    assert busy.correct(f"{5:032}", 12) == ["age"] and busy.moves[-1] == 20_000

    server.terminate()
    assert server.wait(30) == 0
finally:
    server.kill()
