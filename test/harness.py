"""What the scripts in test/ and slow/ share: starting the built server, calling it and filling it."""
import contextlib
import http.client
import json
import os
import subprocess
import time
from concurrent.futures import ThreadPoolExecutor

MAX_MEASUREMENTS = 20_000
MAX_SECONDS = 5
WRITERS = 16
MEMORY = "1G"  # the largest notebook takes 400 MB of it, so there's no room for a reply of that size
ROCK = "\N{ROCK}"  # four bytes, the most that a character can take
LEADER = {"name": "leader@example.com", "password": "granite and gneiss"}


@contextlib.contextmanager
def server(leader=LEADER):
    """Runs the server, and then kills it, so that only what's on the disk survives."""
    settings = {"MAIL_FROM": "notebook@example.com", "SMTP": "log", "STET_MEMORY": MEMORY}
    if leader:
        settings |= {"LEADER_EMAIL": leader["name"], "LEADER_PASSWORD": leader["password"]}
    with open("server.log", "a") as log:
        process = subprocess.Popen(
            [os.environ["PROGRAM"]], env=os.environ | settings, stdout=subprocess.PIPE, stderr=log
        )
    try:
        assert process.stdout.readline().startswith(b"ready"), "the server didn't start"
        yield
    finally:
        process.kill()
        process.wait()


class Client:
    def __init__(self, token=None):
        self.connection = http.client.HTTPConnection("127.0.0.1", os.environ["PORT"], timeout=120)
        self.headers = {"authorization": f"Bearer {token}"} if token else {}

    def call(self, method, path, status, body=None, headers={}):
        self.connection.request(method, path, body, self.headers | headers)
        response = self.connection.getresponse()
        contents = response.read()
        assert response.status == status, (method, path, response.status, contents[:300])
        return contents

    def get(self, path):
        return self.call("GET", path, 200)

    def timed_get(self, path):
        start = time.monotonic()
        contents = self.get(path)
        seconds = time.monotonic() - start
        print(f"{seconds:.2f} s for {path.split('/')[-1]}")
        assert seconds < MAX_SECONDS, (path, seconds)
        return contents

    def post(self, path, value, status=201, headers={}):
        headers = headers | {"content-type": "application/json"}
        return json.loads(self.call("POST", path, status, json.dumps(value), headers) or "null")


def log_in(person):
    """Returns their token."""
    return Client().post("/login", person, 200)["token"]


def start_season(token, name):
    """Returns its path."""
    return "/seasons/" + Client(token).post("/seasons", {"name": name})["id"]


def fill(token, season, reading, with_keys=False):
    """Records reading(0), reading(1) and so on, from several clients, until the notebook is full."""

    def write_share(first):
        client = Client(token)
        for number in range(first, MAX_MEASUREMENTS, WRITERS):
            headers = {"idempotency-key": f"r{number}"} if with_keys else {}
            client.post(f"{season}/measurements", reading(number), headers=headers)

    with ThreadPoolExecutor(WRITERS) as pool:
        list(pool.map(write_share, range(WRITERS)))
