#!/usr/bin/env python3
"""A write that had to wait isn't dated before what it followed. A scene can't hold a lock."""
import subprocess
from concurrent.futures import ThreadPoolExecutor
from datetime import datetime

from service import PSQL, add_account, call, serving, skip_without_psql, wait_until


def check():
    (_, ann), (_, sam) = add_account("Ann"), add_account("Sam", "staff")
    call("POST", "/appeals", {"name": "Year end"}, 201)
    call("POST", "/appeals/1/funds", {"name": "Library", "target_cents": 1}, 201)
    pledge = {"fund_id": 1, "cents": 5, "condition": {"type": "fund_reaches", "fund_id": 1}}

    pipes = {"stdin": subprocess.PIPE, "stdout": subprocess.PIPE, "text": True}
    with ThreadPoolExecutor(2) as pool, subprocess.Popen(PSQL, **pipes) as psql:

        def count(query):
            print(f"select count(*) from ({query}) found;", file=psql.stdin, flush=True)
            return int(psql.stdout.readline())

        # Ann's pledge and Sam's gift begin first, and are held up until the admin's gift has gone.
        print("begin;", file=psql.stdin)
        assert count("select from account where id > 1 for no key update") == 2
        held = [
            pool.submit(call, "POST", "/appeals/1/pledges", pledge, 201, ann),
            pool.submit(call, "POST", "/appeals/1/gifts", {"fund_id": 1, "cents": 2}, 201, sam),
        ]
        blocked = "select from pg_locks where pg_backend_pid() = any(pg_blocking_pids(pid))"
        wait_until(lambda: count(f"{blocked} and not granted") == 2, "both writes to be held up")
        call("POST", "/appeals/1/gifts", {"fund_id": 1, "cents": 1}, 201)

    for write in held:
        write.result()
    first, second = call("GET", "/appeals/1/gifts")["items"]
    [due] = call("GET", "/appeals/1/due")["items"]
    assert first["cents"] == 1
    earlier = datetime.fromisoformat(first["recorded_at"])
    for later in [due["due_at"], second["recorded_at"]]:
        assert datetime.fromisoformat(later) >= earlier, (later, first)


skip_without_psql()
with serving():
    check()
