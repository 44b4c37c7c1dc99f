#!/usr/bin/env python3
"""Plans three full companies of four villages, with their rows mixed.

It uses a tenth of the default effort, to be quick. slow/villages.sh uses all of it.
"""
import os
import re
import subprocess
import sys

OPTIONS = [] if sys.argv[1:] == ["--default-effort"] else ["--effort", "10"]
PLACES = [(51.15, -2), (51, -1.76), (50.85, -2), (51, -2.24)]


def expect_compact_rounds(houses, minutes, visits, hours):
    """`hours` is the driving when each round goes to just one village."""
    with open("customers.csv", "w") as file:
        print("name,latitude,longitude,minutes,visits", file=file)
        for house in range(houses):
            for village, (north, east) in zip("NESW", PLACES):
                place = f"{north + house % 10 / 2000:.4f},{east + house // 10 / 2000:.4f}"
                print(f"{village}{house},{place},{minutes},{visits}", file=file)
    with open("drivers.csv", "w") as file:
        print("name,latitude,longitude,mon,tue,wed,thu,fri", file=file)
        for driver in range(4):
            print(f"D{driver},51,-2" + ",08:00-16:00" * 5, file=file)

    command = [os.environ["PROGRAM"], "customers.csv", "drivers.csv", *OPTIONS]
    run = subprocess.run(command, capture_output=True, text=True)
    accepted, totals = run.stdout.splitlines()[:2]
    assert run.returncode == 0 and accepted == f"Accepted {4 * houses} of {4 * houses} customers.", accepted
    driven_hours, driven_minutes = map(int, re.search(r"(\d+) h (\d+) min", totals).groups())
    assert driven_hours + driven_minutes / 60 <= 1.1 * hours, totals


expect_compact_rounds(houses=125, minutes=3, visits=20, hours=100)
expect_compact_rounds(houses=200, minutes=10, visits=4, hours=90)
expect_compact_rounds(houses=75, minutes=4, visits=20, hours=95)
