#!/usr/bin/env python3
"""Sends the built server the fullest appeals that it allows, in the shapes that cost it most."""
import random, subprocess, time
from concurrent.futures import ThreadPoolExecutor

from service import PSQL, call, serving, skip_without_psql

PLEDGES, FUNDS, TRUSTEES, GIFTS = 2000, 20, 200, 200_000
STARTER = 2  # The donor whose gift starts each cascade. Others are numbered from 3.


def timed(method, path, body=None, status=200):
    began = time.monotonic()
    reply = call(method, path, body, status)
    print(f"  {time.monotonic() - began:6.3f} s  {method} {path}", flush=True)
    return reply


def sql(statement):
    subprocess.run(PSQL, input=statement, text=True, check=True)


def pledge(donor, fund, awaits_fund=None, goal=None, trustees=None, awaits=None, agreed=True):
    return (donor, fund, 100, awaits_fund, goal, trustees, awaits, agreed)


def chain(first, size, head, fund):
    """Each donor waits for the one before, and the first waits for `head`."""
    donors = range(first, first + size)
    return [pledge(d, fund, awaits=d - 1 if d > first else head) for d in donors]


# A shape returns its pledges, how many circles they make, and how many the starter releases.
def long_chain(size, funds):
    return chain(3, size, STARTER, funds[0]), 0, size


def ladder(size, funds):
    rungs = [pledge(3 + i, funds[0], funds[0], 100 * (i + 1)) for i in range(size - 1)]
    return rungs + [pledge(3 + size, funds[0], awaits=STARTER)], 0, size


def one_circle(size, funds):
    members = [pledge(3 + i, funds[0], funds[0], 100 * (size - 1)) for i in range(size - 1)]
    return members + [pledge(3 + size, funds[0], awaits=STARTER, agreed=False)], 0, size


def pairs(size, funds):
    members = [pledge(4 + i, funds[0], awaits=4 + (i ^ 1), agreed=False) for i in range(size)]
    return members, size // 2, 0


def trustee_ladder(size, funds):
    rungs = [pledge(3 + i % TRUSTEES, funds[0], trustees=1 + i % TRUSTEES) for i in range(size)]
    return [rung[:-1] + (False,) for rung in rungs], 1, 0


def trustee_circle(size, funds):
    """Each waits for the others, and for the starter's pledge, so each explanation counts them all."""
    members = [pledge(4 + i % (TRUSTEES - 1), funds[0], trustees=TRUSTEES) for i in range(size - 1)]
    return members + [pledge(3, funds[0], awaits=STARTER, agreed=False)], 0, size


def stairs_of_circles(steps, funds):
    """Each pair frees a pledge that frees the next pair, so the search for a circle is run again
    and again."""
    pledges = [pledge(3, funds[0], awaits=STARTER, agreed=False)]
    for step in range(steps):
        a, b, link = (4 + 3 * step + i for i in range(3))
        goal = 100 * (3 * step + 2)
        pledges += [pledge(a, funds[0], funds[0], goal), pledge(b, funds[0], funds[0], goal)]
        pledges.append(pledge(link, funds[0], funds[0], goal + 100, agreed=False))
    return pledges


def circles_beside_a_dead_chain(size, funds):
    """Each search has to rule out a long chain."""
    stairs = stairs_of_circles(size // 6, funds)
    return stairs + chain(3 + len(stairs), size - len(stairs), 1, funds[1]), None, len(stairs)


def circles_beside_a_dead_board(size, funds):
    """Each search has to rule out the trustees one by one. The nth waits for n trustees, as does a
    donor who isn't one, and many more donors wait for the first."""
    stairs = [(each[0] + TRUSTEES,) + each[1:] for each in stairs_of_circles(size // 8, funds)]
    board = [pledge(3 + i, funds[1], trustees=1 + i) for i in range(TRUSTEES)]
    counts = list(range(1, TRUSTEES + 1)) + [1] * (size - len(stairs) - 2 * TRUSTEES)
    others = [pledge(PLEDGES - i // 2, funds[1], trustees=count) for i, count in enumerate(counts)]
    return stairs + board + others, None, len(stairs)


def check(shape):
    print(shape.__name__)
    body = {"name": shape.__name__, "trustee_ids": list(range(3, 3 + TRUSTEES))}
    appeal_id = call("POST", "/appeals", body, 201)["id"]
    appeal = f"/appeals/{appeal_id}"
    funds = [
        call("POST", f"{appeal}/funds", {"name": f"Fund {i}", "target_cents": 1}, 201)["id"]
        for i in range(FUNDS)
    ]

    # One pledge for each fund lets a gift to it start the whole cascade.
    pledges, circles, released = shape(PLEDGES - FUNDS, funds)
    pledges += [pledge(STARTER, funds[-1], fund, 10**9, agreed=False) for fund in funds]
    random.Random(1).shuffle(pledges)
    values = ",".join(str((appeal_id,) + each).replace("None", "null") for each in pledges)
    sql(f"""
        insert into pledge (appeal_id, donor_id, fund_id, cents, awaited_fund_id, awaited_cents,
          awaited_trustees, awaited_donor_id, is_agreed) values {values};
        insert into gift (appeal_id, fund_id, cents)
          select {appeal_id}, {funds[-1]}, 1 from generate_series(1, {GIFTS if shape is long_chain else 1});
        analyze pledge, gift""")

    condition = {"type": "donor_gives", "donor_id": STARTER}
    one_more = {"fund_id": funds[0], "cents": 1, "condition": condition}
    assert call("POST", f"{appeal}/pledges", one_more, 409)["code"] == "appeal_full"

    gift = {"fund_id": funds[-1], "cents": 1}
    assert timed("POST", f"{appeal}/gifts", gift, 201)["released"] == []
    found = timed("GET", f"{appeal}/circles")["items"]
    assert circles is None or len(found) == circles, len(found)
    smallest = timed("GET", f"{appeal}/smallest-gifts")["items"]
    assert [len(each["released_pledge_ids"]) for each in smallest[2:]] == [released + 1] * (FUNDS - 2)

    preview = timed("GET", f"{appeal}/preview?fund_id={funds[-1]}&cents=1&donor_id={STARTER}")
    assert len(preview["released"]) == released, len(preview["released"])
    recorded = timed("POST", f"{appeal}/gifts", {**gift, "donor_id": STARTER}, 201)
    assert recorded["released"] == preview["released"]
    if released:
        payment = f"{appeal}/pledges/{recorded['released'][-1]['pledge_id']}/payment"
        assert timed("PUT", payment)["status"] == "paid"
        timed("DELETE", payment, status=204)
    for name in ["funds", "gifts", "pledges", "due", "pledges?status=paid", "due?status=paid"]:
        timed("GET", f"{appeal}/{name}")

    # These voids keep the whole cascade, then suspend it, and then restore it.
    starter = {**gift, "donor_id": STARTER}
    kept = void(appeal, recorded["gift"], starter)
    assert kept["suspended"] == [] and kept["released"] == []
    undone = void(appeal, kept["replacement"], {**gift, "donor_id": None})
    assert undone["suspended"] == sorted(each["pledge_id"] for each in recorded["released"])
    redone = void(appeal, undone["replacement"], starter)
    assert redone["released"] == [{**each, "restored": True} for each in recorded["released"]]

    # This one rewords all that watch the first fund.
    extra = call("POST", f"{appeal}/gifts", {"fund_id": funds[0], "cents": 1}, 201)
    assert void(appeal, extra["gift"])["suspended"] == []


def void(appeal, gift, replacement=None):
    body = {"reason": "Mistyped", "replacement": replacement}
    return timed("POST", f"{appeal}/gifts/{gift['id']}/void", body)


def listed(path):
    first = f"{path}{'&' if '?' in path else '?'}limit=100"
    page = call("GET", first)
    items = page["items"]
    while page.get("next"):
        page = call("GET", f"{first}&after={page['next']}")
        items += page["items"]
    return items


def add_full_appeal():
    """A gift of 100 to Library releases every pledge of 40 donors."""
    appeal_id = call("POST", "/appeals", {"name": "Year end"}, 201)["id"]
    appeal = f"/appeals/{appeal_id}"
    library, roof = (
        call("POST", f"{appeal}/funds", {"name": name, "target_cents": 1}, 201)["id"]
        for name in ["Library", "Roof"]
    )
    sql(f"""insert into pledge (appeal_id, donor_id, fund_id, cents, awaited_fund_id, awaited_cents)
        select {appeal_id}, 3 + n % 40, {library}, 100, {library}, 100 * n
        from generate_series(1, {PLEDGES}) n""")
    return appeal, library, roof


def give(appeal, fund):
    return call("POST", f"{appeal}/gifts", {"fund_id": fund, "cents": 100}, 201)


def check_suspending_everything():
    """The gift that released everything is voided while other gifts arrive."""
    print("suspending everything")
    appeal, library, roof = add_full_appeal()
    first = give(appeal, library)
    ids = [each["pledge_id"] for each in first["released"]]
    entries = [(each["id"], each["pledge_id"], each["due_at"]) for each in listed(f"{appeal}/due")]
    assert len(ids) == len(entries) == PLEDGES

    # This rewords every entry.
    assert void(appeal, give(appeal, library)["gift"])["suspended"] == []
    assert all(each["explanation"].endswith("has 2,000.00.") for each in listed(f"{appeal}/due"))

    with ThreadPoolExecutor(4) as pool:
        others = [pool.submit(give, appeal, roof) for _ in range(20)]
        assert void(appeal, first["gift"])["suspended"] == ids
    assert all(other.result()["released"] == [] for other in others)
    assert call("GET", f"{appeal}/funds")["items"][0]["due_cents"] == 0

    restored = give(appeal, library)["released"]
    assert restored == [{**each, "restored": True} for each in first["released"]]
    due = listed(f"{appeal}/due")
    assert [(each["id"], each["pledge_id"], each["due_at"]) for each in due] == entries
    assert call("GET", f"{appeal}/funds")["items"][0]["due_cents"] == 200_000


def check_paying_many():
    """One account marks more pledges than it could write of its own, and they outlast a void."""
    print("paying many")
    appeal, library, _ = add_full_appeal()
    first = give(appeal, library)
    ids = [each["pledge_id"] for each in first["released"]]
    began = time.monotonic()
    marks = [call("PUT", f"{appeal}/pledges/{each}/payment")["paid_at"] for each in ids[:600]]
    print(f"  {time.monotonic() - began:6.3f} s  600 marks", flush=True)

    def check_lists():
        assert [each["pledge_id"] for each in listed(f"{appeal}/due?status=due")] == ids[len(marks):]
        assert [each["paid_at"] for each in listed(f"{appeal}/due?status=paid")] == marks
        fund = timed("GET", f"{appeal}/funds")["items"][0]
        assert (fund["due_cents"], fund["paid_cents"]) == (200_000, 100 * len(marks))

    assert len(ids) == PLEDGES
    check_lists()
    assert void(appeal, first["gift"])["suspended"] == ids
    marks.append(timed("PUT", f"{appeal}/pledges/{ids[600]}/payment")["paid_at"])
    restored = give(appeal, library)["released"]
    assert [each["already_paid"] for each in restored] == [n <= 600 for n in range(PLEDGES)]
    check_lists()


skip_without_psql()
with serving():
    sql(f"""insert into account (name, role)
        select rpad('Donor ' || n, 100, 'x'), 'donor' from generate_series(2, {PLEDGES + 10}) n""")
    shapes = [long_chain, ladder, one_circle, pairs, trustee_ladder, trustee_circle]
    for shape in shapes + [circles_beside_a_dead_chain, circles_beside_a_dead_board]:
        check(shape)
    check_suspending_everything()
    check_paying_many()
