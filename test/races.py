"""The races that the scripts draw. A seed only gives tidy ones, so these add what a trainer may
write: a low camera, and boats that back up, stop on the line or never finish.

Before adding a race, read the limits of first_sightings in cover.py."""
import json
import random

from reading import from_json, run


def seeded(seed):
    return from_json(run("invent", seed, "--boats", 3 + seed % 7))


def speeds(points):
    return [{"at": at, "speed": speed} for at, speed in points]


def boat(lane, start, points, **more):
    return {"lane": lane, "name": f"Crew {chr(64 + lane)}", "start": start, "speeds": speeds(points), **more}


def race(title, boats, **camera):
    camera = {"column_ms": 5, "seconds": 3, "rows": 240, **camera}
    return from_json(json.dumps({"title": title, "camera": camera, "boats": boats}))


STEADY = [(0, 5)]
BACKS_UP = [(0, 4), (0.8, 4), (1, -4), (1.5, -4), (1.7, 5)]  # out to 3.4 m, and back to 1.2 m
STOPS = [(0, 4), (0.5, 4), (1.5, 0)]  # after 4 m
STARTS_BACKWARD = [(0.2, -1), (1, 5)]
PAUSES = [(0.5, 5), (0.6, 0), (2.5, 0), (2.6, 5)]  # after 2.75 m
TALL = {"height": 0.4}
TALLEST = {"height": 0.5}  # the most that a race file allows
PLAYBOAT = {"length": 1.5, "beam": 0.66, "height": 0.3, "nose": "round"}

WRITTEN = [
    race("A tie behind a hull", [boat(1, 5, STEADY, hull=TALL), boat(2, 5, STEADY)], height=0.5),
    race("A column clear", [boat(1, 5, STEADY, hull=TALL), boat(2, 4.975, STEADY)], height=0.5),
    race(
        "Behind two paddlers",
        [boat(1, 2.3, STEADY), boat(2, 2.32, STEADY), boat(3, 5, STEADY), boat(7, 5.05, STEADY)],
        height=3,
    ),
    race(
        "Hidden to the end",
        [boat(2, 6, STEADY), boat(1, 2, STOPS, hull=TALL), boat(3, 4.001, STOPS)],
        height=0.5,
    ),
    race(
        "Uncovered by a boat that backs up",
        [boat(1, 2, BACKS_UP, hull=TALL), boat(2, 4, STEADY), boat(3, 7.8, STEADY)],
        height=0.5,
    ),
    race(
        "Uncovered just as it arrives",
        [boat(1, 2, BACKS_UP, hull=TALL), boat(2, 6.525, STEADY)],
        height=0.5,
    ),
    race(
        "Only the tip is covered",
        [
            boat(1, 3.5, STEADY, hull={"height": 0.26}),
            boat(2, 5.001, STEADY, hull={"height": 0.3, "nose": "round"}),
            boat(3, 5, STEADY, hull=TALL),
        ],
        height=1,
        column_ms=10,
        rows=800,
    ),
    race("Hidden, and then backs out", [boat(1, 2, STEADY), boat(2, 3, BACKS_UP)], height=1),
    race(
        "Over and back out of sight",
        [boat(1, 2, STEADY, hull=TALLEST), boat(2, 3.2, BACKS_UP), boat(3, 8.5, STEADY)],
        height=0.5,
    ),
    race(
        "Right through out of sight",
        [boat(1, 0.3, PAUSES, hull=TALLEST), boat(2, 5, STEADY), boat(3, 20, STEADY)],
        height=0.5,
        distance=2,
        seconds=5,
    ),
    race(
        "Over and back between two columns",
        [boat(1, 2.098, [(0, 20), (0.42, -20)]), boat(2, 5, STEADY), boat(3, 15, STEADY)],
        column_ms=20,
    ),
    race("Behind its own paddle", [boat(1, 2, [(0, 2)], hull=PLAYBOAT, phase=0.79)], height=20),
    race(
        "Short, behind its own paddle",
        [boat(1, 2.05, [(0, 2)], hull=PLAYBOAT, phase=0.76), boat(2, 4, STEADY)],
        height=20,
        seconds=1,
    ),
    race(
        "Short, behind two paddlers",
        [boat(1, 2.3, STEADY), boat(2, 2.32, STEADY), boat(7, 5.5, STEADY)],
        height=3,
        seconds=0.98,
    ),
]


def full_course(gap_mm):
    """Returns a boat for each of the 20 lanes, each this far ahead of the one before."""
    return [boat(lane, (7000 - gap_mm * lane) / 1000, STEADY) for lane in range(1, 21)]


def mixed(seed, seconds=3):
    rng = random.Random(seed)
    boats = []
    for lane in rng.sample(range(1, 6), rng.randint(2, 5)):
        points = rng.choice([STEADY, [(0, 3), (2, 6)], BACKS_UP, STOPS, STARTS_BACKWARD])
        hull = rng.choice([{}, TALL, PLAYBOAT, {"nose": "raked"}, {"length": 6.5, "paddlers": 2}])
        start = rng.randint(2000, 5000) / 1000
        boats.append(boat(lane, start, points, hull=hull, phase=rng.randrange(1000) / 1000))

    boats[0]["speeds"] = speeds(STEADY)  # Somebody has to finish.
    height, column_ms = rng.choice([0.5, 1, 2, 4, 8, 25]), rng.choice([2.5, 5, 10])
    return race(f"Mixed {seed}", boats, height=height, column_ms=column_ms, seconds=seconds)


# In the last of these, the camera stops while boats are still passing or yet to arrive.
UNSEEDED = WRITTEN + [mixed(seed) for seed in range(40)] + [mixed(seed, 1) for seed in range(40, 60)]
