#!/usr/bin/env python3
"""Asks an idle server for the largest notebook's drawing many times, and then repeats each write."""
import contextlib
import http.client
import json
import os
import re
import subprocess
import time
from concurrent.futures import ThreadPoolExecutor
from pathlib import Path

MAX_MEASUREMENTS = 20_000
MAX_SECONDS = 5
WRITERS = 16
ROUNDS = 12
ROCK = "\N{ROCK}"
LEADER = {"name": "leader@example.com", "password": "granite and gneiss"}
STUDENT = {"name": "ann@example.com", "password": "basalt and gabbro"}
LINE = "start=412000,5631200&end=413000,5631200"
DRAWING = f"section.svg?{LINE}&by=outcrop&project=strike"


@contextlib.contextmanager
def server():
    settings = {
        "LEADER_EMAIL": LEADER["name"],
        "LEADER_PASSWORD": LEADER["password"],
        "MAIL_FROM": "notebook@example.com",
        "SMTP": "log",
        "STET_MEMORY": "1G",
    }
    with open("server.log", "a") as log:
        process = subprocess.Popen(
            [os.environ["PROGRAM"]], env=os.environ | settings, stdout=subprocess.PIPE, stderr=log
        )
    try:
        assert process.stdout.readline().startswith(b"ready"), "the server didn't start"
        yield
    finally:
        process.kill()
        process.wait()


class Client:
    def __init__(self, token=None):
        self.connection = http.client.HTTPConnection("127.0.0.1", os.environ["PORT"], timeout=120)
        self.headers = {"authorization": f"Bearer {token}"} if token else {}

    def call(self, method, path, status, body=None, headers={}):
        self.connection.request(method, path, body, self.headers | headers)
        response = self.connection.getresponse()
        contents = response.read()
        assert response.status == status, (method, path, response.status, contents[:300])
        return contents

    def post(self, path, value, status=201, headers={}):
        headers = headers | {"content-type": "application/json"}
        return json.loads(self.call("POST", path, status, json.dumps(value), headers) or "null")


def enrol_student(token, season):
    """Returns their token. Their invitation is printed in the log."""
    Client(token).post(f"{season}/students", {"email": STUDENT["name"]})
    deadline = time.monotonic() + 20
    while not (code := re.search(r"mail: +(\w{32})$", Path("server.log").read_text(), re.M)):
        assert time.monotonic() < deadline, "no invitation was sent"
        time.sleep(0.1)
    Client().post("/reset", {"code": code[1], "password": STUDENT["password"]}, 204)
    return Client().post("/login", STUDENT, 200)["token"]


def record(client, season, number):
    reading = {
        "outcrop": ROCK * 200,
        "easting": 412_000 + number % 1_000,
        "northing": 5_631_100 + number // 100,
        "strike": number % 360,
        "dip": number % 91,
        "notes": ROCK * 4_000,
    }
    client.post(f"{season}/measurements", reading, headers={"idempotency-key": f"r{number}"})


def fill(token, season):
    def write_share(first):
        client = Client(token)
        for number in range(first, MAX_MEASUREMENTS, WRITERS):
            record(client, season, number)

    with ThreadPoolExecutor(WRITERS) as pool:
        list(pool.map(write_share, range(WRITERS)))


def read_everything(token, season):
    for _ in range(ROUNDS):
        for route in ("notebook.csv", "outcrops", "outcrops.csv", f"section?{LINE}"):
            Client(token).call("GET", f"{season}/{route}", 200)
        start = time.monotonic()
        Client(token).call("GET", f"{season}/{DRAWING}", 200)
        seconds = time.monotonic() - start
        print(f"{seconds:.2f} s for the drawing")
        assert seconds < MAX_SECONDS, seconds


def main():
    with server():
        token = Client().post("/login", LEADER, 200)["token"]
        season = "/seasons/" + Client(token).post("/seasons", {"name": "Spring"})["id"]
        student = enrol_student(token, season)
        fill(student, season)
        read_everything(token, season)

    with server():
        read_everything(token, season)
        fill(student, season)  # The notebook is full, so any of these that wasn't a repeat gets 409.


main()
