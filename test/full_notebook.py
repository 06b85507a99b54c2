#!/usr/bin/env python3
"""Runs the built server at its limits: a full notebook of the longest rows, and the largest photo.

The sheet and the picture are read by Python's own parsers, as a user's programs would read them.
"""
import csv
import io
import json
import math
import os
from xml.etree import ElementTree

from harness import LEADER, MAX_MEASUREMENTS, ROCK, Client, fill, log_in, server, start_season

MAX_PHOTO_BYTES = 32 << 20
OUTCROP = "Q<&\x01" + ROCK * 196
NOTES = ROCK * 4_000
NEW_LEADER = {"name": "new@example.com", "password": "basalt and gabbro"}


def reading(number):
    """Each reading's easting is its number, so that it can be recognized in a reply."""
    return {
        "outcrop": OUTCROP,
        "easting": number,
        "northing": number % 201 - 100,
        "strike": number % 360,
        "dip": number % 89,
        "notes": NOTES,
    }


def check_section(client, season):
    line = f"start=0,0&end={MAX_MEASUREMENTS},0"
    beds = json.loads(client.get(f"{season}/section?{line}"))["beds"]
    assert [bed["along"] for bed in beds] == list(range(MAX_MEASUREMENTS))
    for number, bed in enumerate(beds):
        strike, dip = (math.radians(reading(number)[field]) for field in ("strike", "dip"))
        expected = math.degrees(math.atan(math.tan(dip) * abs(math.cos(strike))))
        assert abs(bed["apparent_dip"] - expected) <= 0.050001, bed

    picture = ElementTree.fromstring(client.get(f"{season}/section.svg?{line}"))
    assert len(picture.findall(".//{*}circle")) == MAX_MEASUREMENTS


def landing(number):
    """How far along the line a reading lands when it's carried along strike, and how it's moved."""
    bed = reading(number)
    crossing = number - bed["northing"] * math.tan(math.radians(bed["strike"]))
    is_between_ends = -1e-9 <= crossing <= MAX_MEASUREMENTS + 1e-9
    if bed["dip"] == 0 or bed["strike"] % 180 == 90 or not is_between_ends:
        return number, "square"
    return round(crossing, 1), "strike"


def check_section_along_strike(client, season):
    line = f"start=0,0&end={MAX_MEASUREMENTS},0"
    square = json.loads(client.get(f"{season}/section?{line}"))["beds"]
    expected = [bed | dict(zip(("along", "moved"), landing(n))) for n, bed in enumerate(square)]
    expected.sort(key=lambda bed: (bed["along"], bed["measurement_id"]))
    beds = json.loads(client.timed_get(f"{season}/section?{line}&project=strike"))["beds"]
    assert beds == expected

    picture = ElementTree.fromstring(client.timed_get(f"{season}/section.svg?{line}&project=strike"))
    assert len(picture.findall(".//{*}circle")) == MAX_MEASUREMENTS
    dashed = picture.findall(".//{*}line[@stroke-dasharray]")
    assert len(dashed) == sum(bed["moved"] == "strike" for bed in beds)


def check_outcrops(client, season):
    """The rows' notes wouldn't fit in a request's memory. slow/full_outcrops.py has harder shapes."""
    outcrops = json.loads(client.timed_get(f"{season}/outcrops"))["outcrops"]
    ids = [id for outcrop in outcrops for id in outcrop["measurement_ids"]]
    assert sorted(ids) == list_ids(client, season)
    assert client.timed_get(f"{season}/outcrops.csv").count(OUTCROP.encode()) == len(outcrops)

    strays = sum(len(outcrop["strays"]) for outcrop in outcrops)
    for project in ("", "&project=strike"):
        line = f"start=0,0&end={MAX_MEASUREMENTS},0&by=outcrop{project}"
        beds = json.loads(client.timed_get(f"{season}/section?{line}"))["beds"]
        assert sum(bed["readings"] for bed in beds) + strays == MAX_MEASUREMENTS
        picture = ElementTree.fromstring(client.timed_get(f"{season}/section.svg?{line}"))
        assert len(picture.findall(".//{*}circle")) == len(beds)


def check_sheet(token, season, last_id):
    """The notebook changes while the download is stalled, which mustn't show in the sheet."""
    download = Client(token)
    download.connection.request("GET", f"{season}/notebook.csv", headers=download.headers)
    response = download.connection.getresponse()
    assert response.status == 200, (response.status, response.read(300))
    Client(token).call("DELETE", f"{season}/measurements/{last_id}", 204)
    Client(token).post(f"{season}/measurements", reading(-1))

    sheet = response.read().decode("utf-8-sig")
    rows = list(csv.DictReader(io.StringIO(sheet, newline="")))
    assert sorted(int(row["easting"]) for row in rows) == list(range(MAX_MEASUREMENTS))
    for row in rows:
        strike = reading(int(row["easting"]))["strike"]
        assert int(row["strike_azimuth"]) == strike
        assert int(row["dip_direction_azimuth"]) == (strike + 90) % 360
        assert (row["outcrop"], row["notes"]) == (OUTCROP, NOTES)


def correct_without_notes(client, measurement):
    """The strike has nearly as many zeros as a request can hold."""
    before = json.loads(client.get(measurement))
    fields = {name: before[name] for name in ("outcrop", "easting", "northing", "dip")}
    strike = f"{before['strike']['azimuth']}.{'0' * 60_000}"
    body = json.dumps(fields | {"strike": strike})
    after = client.call("PUT", measurement, 200, body, {"content-type": "application/json"})
    assert json.loads(after) == before


def list_ids(client, season):
    ids, cursor = [], ""
    while cursor is not None:
        page = json.loads(client.get(f"{season}/measurements?limit=1000&from={cursor}"))
        ids += [measurement["id"] for measurement in page["measurements"]]
        cursor = page["next"]
    return ids


def check_no_request_outran_its_limit():
    """One that does is only answered if the server happens to have room, and the log says so."""
    with open("server.log") as log:
        outran = [line for line in log if "CPU limit" in line or "processor time" in line]
    assert not outran, outran


def main():
    photo = b"\xff\xd8\xff\xe0" + os.urandom(MAX_PHOTO_BYTES - 4)
    with server(LEADER):
        token = log_in(LEADER)
        season = start_season(token, "Spring")
        fill(token, season, reading)

        client = Client(token)
        client.post(f"{season}/measurements", reading(0), 409)
        ids = list_ids(client, season)
        assert len(ids) == len(set(ids)) == MAX_MEASUREMENTS
        photos = f"{season}/measurements/{ids[0]}/photos"
        photo_id = json.loads(client.call("POST", photos, 201, photo))["id"]
        client.call("POST", photos, 413, headers={"content-length": MAX_PHOTO_BYTES + 1})

    with server(NEW_LEADER):
        former, token = token, log_in(NEW_LEADER)
        Client(former).call("GET", f"{season}/notebook.csv", 401)
        correct_without_notes(Client(token), f"{season}/measurements/{ids[0]}")

    with server(leader=None):
        Client(former).call("GET", f"{season}/notebook.csv", 401)
        client = Client(token)
        assert client.get(f"{photos}/{photo_id}") == photo
        check_section(client, season)
        check_section_along_strike(client, season)
        check_outcrops(client, season)
        check_sheet(token, season, ids[-1])

    check_no_request_outran_its_limit()


main()
