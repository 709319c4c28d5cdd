#!/usr/bin/env python3
"""Races gifts, pledges and agreements through two copies of the server that share a database."""
import json, os, random, subprocess, sys, time, urllib.request
from concurrent.futures import ThreadPoolExecutor

ADMIN = "the-admins-token-for-scripts"
PORTS = [int(os.environ["PORT"]) + i for i in range(2)]
DONORS = 20


def call(method, path, body=None, token=ADMIN, port=None):
    request = urllib.request.Request(
        f"http://127.0.0.1:{port or random.choice(PORTS)}{path}",
        data=None if body is None else json.dumps(body).encode(),
        method=method,
        headers={"authorization": f"Bearer {token}", "content-type": "application/json"},
    )
    return json.load(urllib.request.urlopen(request, timeout=60))


def wait_for_server(port):
    for _ in range(300):
        try:
            return call("GET", "/appeals", port=port)
        except OSError:
            time.sleep(0.1)
    sys.exit("the server didn't start")


def add_donor(n):
    donor = call("POST", "/accounts", {"name": f"Donor {n}", "role": "donor"})["id"]
    return donor, call("POST", f"/accounts/{donor}/token")["token"]


def race(donors):
    appeal = f"/appeals/{call('POST', '/appeals', {'name': 'Year end'})['id']}"
    library, roof = (
        call("POST", f"{appeal}/funds", {"name": name, "target_cents": 1})["id"]
        for name in ["Library", "Roof"]
    )

    def give(_):
        return call("POST", f"{appeal}/gifts", {"fund_id": library, "cents": 10})["released"]

    # The last of these needs every gift, so it's stranded if two writes miss each other.
    def climb(n):
        condition = {"type": "fund_reaches", "fund_id": library, "cents": 10 * (n + 1)}
        body = {"fund_id": roof, "cents": 1, "condition": condition}
        return call("POST", f"{appeal}/pledges", body, donors[n][1])["released"]

    # These make one circle, which needs every agreement.
    def join(n):
        condition = {"type": "donor_gives", "donor_id": donors[DONORS + (n + 1) % DONORS][0]}
        token = donors[DONORS + n][1]
        body = {"fund_id": roof, "cents": 100, "condition": condition}
        pledge = call("POST", f"{appeal}/pledges", body, token)["pledge"]["id"]
        return call("PUT", f"{appeal}/pledges/{pledge}/agreement", token=token)["released"]

    steps = [(step, n) for step in [give, climb, join] for n in range(DONORS)]
    random.shuffle(steps)
    with ThreadPoolExecutor(16) as pool:
        replies = list(pool.map(lambda step: step[0](step[1]), steps))

    released = sorted(each["pledge_id"] for reply in replies for each in reply)
    assert released == [each["id"] for each in call("GET", f"{appeal}/pledges")["items"]], steps
    assert call("GET", f"{appeal}/funds")["items"][1]["due_cents"] == 101 * DONORS


servers = [
    subprocess.Popen(
        [os.environ["PROGRAM"]], env={**os.environ, "ADMIN_TOKEN": ADMIN, "PORT": str(port)}
    )
    for port in PORTS
]
try:
    for port in PORTS:
        wait_for_server(port)
    donors = [add_donor(n) for n in range(2 * DONORS)]
    for _ in range(5):
        race(donors)
finally:
    for server in servers:
        server.terminate()
        server.wait()
