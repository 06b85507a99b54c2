#!/usr/bin/env python3
"""Asks an idle server for the largest notebook's drawing many times, and then repeats each write."""
import re
import sys
import time
from pathlib import Path

sys.path.insert(0, str(Path(__file__).resolve().parent.parent / "test"))
from harness import LEADER, ROCK, Client, fill, log_in, server, start_season

ROUNDS = 12
STUDENT = {"name": "ann@example.com", "password": "basalt and gabbro"}
LINE = "start=412000,5631200&end=413000,5631200"
DRAWING = f"section.svg?{LINE}&by=outcrop&project=strike"


def enrol_student(token, season):
    """Returns their token. Their invitation is printed in the log."""
    Client(token).post(f"{season}/students", {"email": STUDENT["name"]})
    deadline = time.monotonic() + 20
    while not (code := re.search(r"mail: +(\w{32})$", Path("server.log").read_text(), re.M)):
        assert time.monotonic() < deadline, "no invitation was sent"
        time.sleep(0.1)
    Client().post("/reset", {"code": code[1], "password": STUDENT["password"]}, 204)
    return log_in(STUDENT)


def reading(number):
    return {
        "outcrop": ROCK * 200,
        "easting": 412_000 + number % 1_000,
        "northing": 5_631_100 + number // 100,
        "strike": number % 360,
        "dip": number % 91,
        "notes": ROCK * 4_000,
    }


def read_everything(token, season):
    for _ in range(ROUNDS):
        for route in ("notebook.csv", "outcrops", "outcrops.csv", f"section?{LINE}"):
            Client(token).get(f"{season}/{route}")
        Client(token).timed_get(f"{season}/{DRAWING}")


def main():
    with server():
        token = log_in(LEADER)
        season = start_season(token, "Spring")
        student = enrol_student(token, season)
        fill(student, season, reading, with_keys=True)
        read_everything(token, season)

    with server():
        read_everything(token, season)
        # The notebook is full, so any of these that wasn't a repeat gets 409.
        fill(student, season, reading, with_keys=True)


main()
