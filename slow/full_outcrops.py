#!/usr/bin/env python3
"""Times the requests by outcrop on full notebooks of the shapes that are hardest for them."""
import csv
import io
import json
import sys
from concurrent.futures import ThreadPoolExecutor
from pathlib import Path
from xml.etree import ElementTree

sys.path.insert(0, str(Path(__file__).resolve().parent.parent / "test"))
from harness import LEADER, MAX_MEASUREMENTS, Client, fill, log_in, server, start_season

FIELDS = ("outcrop", "easting", "northing", "strike", "dip")  # what each shape below returns
LINE = "start=0,0&end=1000000,0&within=400&by=outcrop"
DISC = [(x, y) for x in range(-30, 31) for y in range(-30, 31) if x * x + y * y <= 900]


def all_differ(number):
    """One outcrop, where no two readings are alike. They're disputed, so all are in a section."""
    return ("Quarry", *DISC[number % len(DISC)], number % 360, 1 + number // 360)


def most_agree(number):
    """One outcrop, where three in five are within two degrees of 30/45, and the rest are strays."""
    if number < 12_000:
        return ("Quarry", *DISC[number % len(DISC)], 28 + number % 5, 43 + number // 5 % 5)
    return ("Quarry", *DISC[number % len(DISC)], 90 + number % 240, 20 + number // 400)


def many_names(number):
    """The longest names, in capitals that aren't ASCII."""
    return ("É" * 195 + f"{number:05}", number, 0, number % 360, number % 91)


def one_chain(number):
    """One outcrop that's 1,000 km long, recorded out of order."""
    return ("Ridge", number * 7_919 % MAX_MEASUREMENTS * 50, 0, 30, 45)


def two_bands(number):
    """Two outcrops of one name, with a reading in every square metre, that are 51 m apart."""
    return ("Ledge", number % 25 + number // 10_000 * 75, number % 10_000 // 25, 30, 45)


def check(token, shape, outcrop_count, bed_count, strays):
    print(shape.__name__)
    season = start_season(token, shape.__name__)
    fill(token, season, lambda number: dict(zip(FIELDS, shape(number))))

    client = Client(token)
    listed = client.timed_get(f"{season}/outcrops")
    outcrops = json.loads(listed)["outcrops"]
    ids = [id for outcrop in outcrops for id in outcrop["measurement_ids"]]
    assert len(outcrops) == outcrop_count and len(ids) == len(set(ids)) == MAX_MEASUREMENTS
    assert sum(len(outcrop["strays"]) for outcrop in outcrops) == strays

    beds = json.loads(client.timed_get(f"{season}/section?{LINE}"))["beds"]
    assert len(beds) == bed_count
    assert sum(bed["readings"] for bed in beds) == MAX_MEASUREMENTS - strays
    picture = ElementTree.fromstring(client.timed_get(f"{season}/section.svg?{LINE}"))
    assert len(picture.findall(".//{*}circle")) == bed_count

    carried = json.loads(client.timed_get(f"{season}/section?{LINE}&project=strike"))["beds"]
    assert len(carried) == bed_count
    picture = ElementTree.fromstring(client.timed_get(f"{season}/section.svg?{LINE}&project=strike"))
    dashed = picture.findall(".//{*}line[@stroke-dasharray]")
    assert len(dashed) == sum(bed["moved"] == "strike" for bed in carried)

    sheet = client.timed_get(f"{season}/outcrops.csv").decode("utf-8-sig")
    rows = list(csv.DictReader(io.StringIO(sheet, newline="")))
    assert [row["outcrop"] for row in rows] == [outcrop["outcrop"] for outcrop in outcrops]

    # A class that asks all at once may have to wait, but nobody is cut off.
    with ThreadPoolExecutor(12) as pool:
        replies = pool.map(lambda _: Client(token).get(f"{season}/outcrops"), range(12))
        assert all(reply == listed for reply in replies)
    return rows


def main():
    with server():
        token = log_in(LEADER)
        check(token, all_differ, outcrop_count=1, bed_count=MAX_MEASUREMENTS, strays=0)
        [row] = check(token, most_agree, outcrop_count=1, bed_count=1, strays=8_000)
        assert (row["strike_azimuth"], row["dip"], row["strays"]) == ("30", "45", "8000")
        check(token, many_names, MAX_MEASUREMENTS, bed_count=MAX_MEASUREMENTS, strays=0)
        [row] = check(token, one_chain, outcrop_count=1, bed_count=1, strays=0)
        assert row["easting"] == "499975"
        check(token, two_bands, outcrop_count=2, bed_count=2, strays=0)


main()
