"""Helpers for the scripts that run the built service."""
import contextlib, json, math, os, subprocess, time, urllib.error, urllib.request

PASSWORD = "the admin marks the book"
PSQL = ["psql", "-XqAt", "-v", "ON_ERROR_STOP=1", os.environ["DATABASE_URL"]]
opener = urllib.request.build_opener(urllib.request.ProxyHandler({}))


class Client:
    """Someone who calls one copy of the service. A call with a body is a POST."""

    def __init__(self, url, token=None):
        self.url, self.token = url, token

    def text(self, path, body=None, retry_key=None):
        request = urllib.request.Request(self.url + path)
        if self.token:
            request.add_header("authorization", f"Bearer {self.token}")
        if retry_key:
            request.add_header("idempotency-key", retry_key)
        if body is not None:
            request.add_header("content-type", "application/json")
            request.data = body if isinstance(body, bytes) else json.dumps(body, ensure_ascii=False).encode()
        with opener.open(request, timeout=60) as reply:
            return reply.read().decode("utf-8-sig")

    def json(self, path, body=None, retry_key=None):
        return json.loads(self.text(path, body, retry_key))

    def refusal(self, path, body=None):
        """Returns the status that a call is refused with, or None if it succeeds."""
        try:
            self.text(path, body)
        except urllib.error.HTTPError as refused:
            return refused.code


class Service:
    """A copy of the service, which runs for as long as its `with` block. Each `number` has its own port."""

    def __init__(self, number=0, admin="admin"):
        port = int(os.environ["PORT"]) + number
        self.settings = dict(os.environ, PORT=str(port), ADMIN_NAME=admin, ADMIN_PASSWORD=PASSWORD)
        self.url = f"http://127.0.0.1:{port}"

    def __enter__(self):
        self.process = subprocess.Popen([os.environ["PROGRAM"]], env=self.settings)
        return self

    def __exit__(self, *_):
        self.process.terminate()
        self.process.wait()

    def answers(self):
        try:
            return bool(Client(self.url).text("/healthz"))
        except urllib.error.URLError:
            return False

    def wait_until_ready(self):
        assert becomes_true(self.answers, 30, [self]), "the service didn't start"

    def sign_in(self, name="admin"):
        self.wait_until_ready()
        return Client(self.url, Client(self.url).json("/login", {"name": name, "password": PASSWORD})["token"])


def becomes_true(condition, seconds, services=()):
    """Returns False if the time runs out first. None of `services` may exit meanwhile."""
    deadline = time.monotonic() + seconds
    while not condition():
        assert all(service.process.poll() is None for service in services), "the service exited"
        if time.monotonic() > deadline:
            return False
        time.sleep(0.02)
    return True


@contextlib.contextmanager
def timed(title, limit=math.inf):
    """Prints how long its block took, which has to be under `limit` seconds."""
    began = time.monotonic()
    yield
    seconds = time.monotonic() - began
    print(f"{title} took {seconds:.2f} s")
    assert seconds < limit, title


def run_sql(statement):
    return subprocess.check_output(PSQL + ["-c", statement], text=True)


# A solved and firm call at the money. Each column's value is SQL.
USUAL_ROW = {
    "underlying": "'ACME'",
    "kind": "'call'",
    "strike": 100,
    "expiry": "'2028-02-29'",
    "quoted_on": "'2027-03-01'",
    "spot": 100,
    "rate": 0.05,
    "dividend_yield": 0,
    "price": 10.4506,
    "status": "'solved'",
    "volatility": 0.2,
    "lower_bound": 4.877057549928415,
    "upper_bound": 100,
    "iterations": 5,
    "vega": 0.375,
    "firm": "true",
}


def make_up_quotes(source, **columns):
    """Inserts a quote for each row of the `from` clause `source`, since solving a million would take too long.
    `columns` has the SQL for those that differ from USUAL_ROW."""
    row = USUAL_ROW | columns
    run_sql(f"insert into quote ({', '.join(row)}) select {', '.join(map(str, row.values()))} from {source}")
