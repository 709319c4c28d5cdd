"""What the scripts here share: starting the built server, calling it, and waiting."""
import contextlib, json, os, shutil, subprocess, sys, time, urllib.error, urllib.request

ADMIN = "the-admins-token-for-scripts"
PORT = int(os.environ["PORT"])
PSQL = ["psql", "-qAt", "-v", "ON_ERROR_STOP=1", os.environ["DATABASE_URL"]]


def call(method, path, body=None, status=200, token=ADMIN, port=PORT):
    """Returns the reply's JSON, and fails unless the reply has this status."""
    request = urllib.request.Request(
        f"http://127.0.0.1:{port}{path}",
        data=None if body is None else json.dumps(body).encode(),
        method=method,
        headers={"authorization": f"Bearer {token}", "content-type": "application/json"},
    )
    try:
        response = urllib.request.urlopen(request, timeout=60)
    except urllib.error.HTTPError as refusal:
        response = refusal
    text = response.read()
    assert response.status == status, (method, path, response.status, text)
    return None if status == 204 else json.loads(text)


def add_account(name, role="donor", port=PORT):
    """Returns its id and its token."""
    account = call("POST", "/accounts", {"name": name, "role": role}, 201, port=port)["id"]
    return account, call("POST", f"/accounts/{account}/token", status=201, port=port)["token"]


def wait_until(is_so, what):
    for _ in range(300):
        with contextlib.suppress(OSError):
            if is_so():
                return
        time.sleep(0.1)
    sys.exit(f"gave up waiting for {what}")


@contextlib.contextmanager
def serving(ports=(PORT,)):
    """Runs a copy of the server on each port. They start at the same time, on one database."""
    env = {**os.environ, "ADMIN_TOKEN": ADMIN}
    copies = [subprocess.Popen([env["PROGRAM"]], env={**env, "PORT": str(port)}) for port in ports]
    try:
        for port in ports:
            wait_until(lambda: call("GET", "/appeals", port=port), "the server to start")
        yield
    finally:
        for copy in copies:
            copy.terminate()
            copy.wait()


def skip_without_psql():
    if not shutil.which("psql"):
        with open(os.environ["SKIP_FILE"], "w") as reason:
            reason.write("psql isn't installed")
        sys.exit()
