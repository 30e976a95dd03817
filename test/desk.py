"""Helpers for the scripts that run the built service."""
import contextlib, json, os, subprocess, time, urllib.error, urllib.request

PASSWORD = "the admin marks the book"
PSQL = ["psql", "-XqAt", "-v", "ON_ERROR_STOP=1", os.environ["DATABASE_URL"]]
opener = urllib.request.build_opener(urllib.request.ProxyHandler({}))


def call(path, token=None, body=None, retry_key=None):
    request = urllib.request.Request(os.environ["URL"] + path)
    if token:
        request.add_header("authorization", f"Bearer {token}")
    if retry_key:
        request.add_header("idempotency-key", retry_key)
    if body is not None:
        request.add_header("content-type", "application/json")
        request.data = body if isinstance(body, bytes) else json.dumps(body, ensure_ascii=False).encode()
    with opener.open(request, timeout=60) as reply:
        return reply.read().decode("utf-8-sig")


def run_sql(statement):
    return subprocess.check_output(PSQL + ["-c", statement], text=True)


def wait_until_ready():
    for _ in range(300):
        try:
            return call("/healthz")
        except urllib.error.URLError:
            time.sleep(0.1)
    raise SystemExit("the service didn't start")


@contextlib.contextmanager
def running_service():
    """Starts the service, and gives the admin's token."""
    settings = dict(os.environ, ADMIN_NAME="admin", ADMIN_PASSWORD=PASSWORD)
    server = subprocess.Popen([os.environ["PROGRAM"]], env=settings)
    try:
        wait_until_ready()
        yield json.loads(call("/login", body={"name": "admin", "password": PASSWORD}))["token"]
    finally:
        server.terminate()
        server.wait()
