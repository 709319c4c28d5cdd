#!/usr/bin/env python3
"""A write that had to wait isn't dated before what it followed. A scene can't hold a lock."""
import json, os, shutil, subprocess, sys, time, urllib.request
from concurrent.futures import ThreadPoolExecutor
from datetime import datetime

ADMIN = "the-admins-token-for-scripts"


def call(path, body=None, token=ADMIN):
    request = urllib.request.Request(
        os.environ["URL"] + path,
        data=None if body is None else json.dumps(body).encode(),
        headers={"authorization": f"Bearer {token}", "content-type": "application/json"},
    )
    return json.load(urllib.request.urlopen(request, timeout=60))


def until(is_so):
    for _ in range(300):
        try:
            if is_so():
                return
        except OSError:
            pass
        time.sleep(0.1)
    sys.exit("gave up waiting")


def add_account(name, role):
    account = call("/accounts", {"name": name, "role": role})["id"]
    return call(f"/accounts/{account}/token", {})["token"]


def check():
    ann, sam = add_account("Ann", "donor"), add_account("Sam", "staff")
    call("/appeals", {"name": "Year end"})
    call("/appeals/1/funds", {"name": "Library", "target_cents": 1})
    pledge = {"fund_id": 1, "cents": 5, "condition": {"type": "fund_reaches", "fund_id": 1}}

    command = ["psql", "-qAt", "-v", "ON_ERROR_STOP=1", os.environ["DATABASE_URL"]]
    pipes = {"stdin": subprocess.PIPE, "stdout": subprocess.PIPE, "text": True}
    with ThreadPoolExecutor(2) as pool, subprocess.Popen(command, **pipes) as psql:

        def count(query):
            print(f"select count(*) from ({query}) found;", file=psql.stdin, flush=True)
            return int(psql.stdout.readline())

        # Ann's pledge and Sam's gift begin first, and are held up until the admin's gift has gone.
        print("begin;", file=psql.stdin)
        assert count("select from account where id > 1 for no key update") == 2
        held = [
            pool.submit(call, "/appeals/1/pledges", pledge, ann),
            pool.submit(call, "/appeals/1/gifts", {"fund_id": 1, "cents": 2}, sam),
        ]
        blocked = "select from pg_locks where pg_backend_pid() = any(pg_blocking_pids(pid))"
        until(lambda: count(f"{blocked} and not granted") == 2)
        call("/appeals/1/gifts", {"fund_id": 1, "cents": 1})

    for write in held:
        write.result()
    first, second = call("/appeals/1/gifts")["items"]
    [due] = call("/appeals/1/due")["items"]
    assert first["cents"] == 1
    earlier = datetime.fromisoformat(first["recorded_at"])
    for later in [due["due_at"], second["recorded_at"]]:
        assert datetime.fromisoformat(later) >= earlier, (later, first)


if not shutil.which("psql"):
    with open(os.environ["SKIP_FILE"], "w") as reason:
        reason.write("psql isn't installed")
    sys.exit()

server = subprocess.Popen([os.environ["PROGRAM"]], env={**os.environ, "ADMIN_TOKEN": ADMIN})
try:
    until(lambda: call("/appeals"))
    check()
finally:
    server.terminate()
    server.wait()
