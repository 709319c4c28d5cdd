#!/usr/bin/env python3
"""Races gifts, pledges and agreements through two copies of the server that share a database."""
import random
from concurrent.futures import ThreadPoolExecutor

from service import PORT, add_account, call, serving

PORTS = [PORT, PORT + 1]
DONORS = 20


def either(*args, **options):
    """Calls one of the copies, at random."""
    return call(*args, **options, port=random.choice(PORTS))


def race(donors):
    appeal = f"/appeals/{either('POST', '/appeals', {'name': 'Year end'}, 201)['id']}"
    library, roof = (
        either("POST", f"{appeal}/funds", {"name": name, "target_cents": 1}, 201)["id"]
        for name in ["Library", "Roof"]
    )

    def give(_):
        return either("POST", f"{appeal}/gifts", {"fund_id": library, "cents": 10}, 201)["released"]

    # The last of these needs every gift, so it's stranded if two writes miss each other.
    def climb(n):
        condition = {"type": "fund_reaches", "fund_id": library, "cents": 10 * (n + 1)}
        body = {"fund_id": roof, "cents": 1, "condition": condition}
        return either("POST", f"{appeal}/pledges", body, 201, donors[n][1])["released"]

    # These make one circle, which needs every agreement.
    def join(n):
        condition = {"type": "donor_gives", "donor_id": donors[DONORS + (n + 1) % DONORS][0]}
        token = donors[DONORS + n][1]
        body = {"fund_id": roof, "cents": 100, "condition": condition}
        pledge = either("POST", f"{appeal}/pledges", body, 201, token)["pledge"]["id"]
        return either("PUT", f"{appeal}/pledges/{pledge}/agreement", token=token)["released"]

    steps = [(step, n) for step in [give, climb, join] for n in range(DONORS)]
    random.shuffle(steps)
    with ThreadPoolExecutor(16) as pool:
        replies = list(pool.map(lambda step: step[0](step[1]), steps))

    released = sorted(each["pledge_id"] for reply in replies for each in reply)
    assert released == [each["id"] for each in either("GET", f"{appeal}/pledges")["items"]], steps
    assert either("GET", f"{appeal}/funds")["items"][1]["due_cents"] == 101 * DONORS


with serving(PORTS):
    donors = [add_account(f"Donor {n}", port=PORTS[n % 2]) for n in range(2 * DONORS)]
    for _ in range(5):
        race(donors)
