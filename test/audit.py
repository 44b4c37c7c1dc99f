#!/usr/bin/env python3
"""Runs the built program on made-up companies, and audits what it prints against the spec.

This shares nothing with the program: it reads only the printed text, and has its own distances.
"""
import csv
import datetime
import math
import os
import random
import re
import subprocess
import sys
from collections import defaultdict

WEEKDAYS = "Monday Tuesday Wednesday Thursday Friday Saturday Sunday".split()
SPEED = 40
START = datetime.date(2028, 2, 14)  # Its cycle has a leap day.


def make_company(seed, customer_count, driver_count):
    rng = random.Random(seed)
    width = 0.015 * math.sqrt(customer_count)

    def place():
        return (51 + rng.random() * width, -2 + rng.random() * width)

    drivers = {}
    for number in range(driver_count):
        starts = {day: rng.randrange(360, 600) for day in rng.sample(range(7), rng.randint(3, 6))}
        shifts = {day: (start, start + rng.randrange(180, 540)) for day, start in starts.items()}
        drivers[f"D{number}"] = {"place": place(), "shifts": shifts}

    customers = {}
    for number in range(customer_count):
        visits = rng.choice([1, 1, 2, 2, 4, 8, rng.randint(1, 12)])
        customers[f"C{number}"] = {
            "place": place(),
            "minutes": rng.randint(1, 60),
            "visits": visits,
            "days": rng.sample(range(7), rng.randint(3, 7)),
            "gaps": (max(28 // visits - rng.randrange(3), 1), -(-28 // visits) + rng.randrange(3)),
            "driver": rng.choice(list(drivers)) if rng.random() < 0.05 else "",
        }
    return customers, drivers


def leave_gaps_blank(seed, customers):
    """Also gives them few weekdays, so that many of the defaults won't do."""
    rng = random.Random(seed)
    for c in customers.values():
        c["visits"] = rng.choice([c["visits"], rng.randint(1, 17)])
        c["days"] = rng.sample(range(7), rng.randint(1, 4))
        low, high = rng.randint(1, 28 // c["visits"]), -(-28 // c["visits"]) + rng.randrange(6)
        c["gaps"] = rng.choice([(None, None), (low, None), (None, high)])


def has_pattern(customer, low, high):
    repeats = math.gcd(customer["visits"], 4)
    for first in customer["days"]:
        last = first + 28 // repeats
        allowed = {day for day in range(first, last + 1) if day % 7 in customer["days"]}
        reached = {first}
        for _ in range(customer["visits"] // repeats):
            reached = allowed & {day + gap for day in reached for gap in range(low, high + 1)}
        if last in reached:
            return True
    return False


def gap_limits(customer):
    """The least and greatest gaps, by the rule in README.md, or None if no pattern keeps them."""
    visits, (stated_low, stated_high) = customer["visits"], customer["gaps"]
    slack = 0 if visits in (1, 2, 4, 8, 12) else 1
    for wider in range(slack, 29):
        low = stated_low or max(28 // visits - wider, 1)
        high = stated_high or min(-(-28 // visits) + wider, 28)
        if has_pattern(customer, low, high):
            return low, high
    return None


def write_files(customers, drivers):
    def hours(shift):
        return "-".join(f"{minute // 60}:{minute % 60:02}" for minute in shift)

    with open("customers.csv", "w", newline="") as file:
        out = csv.writer(file)
        out.writerow("name latitude longitude minutes visits days min_gap max_gap driver".split())
        for name, c in customers.items():
            days = ", ".join(WEEKDAYS[day] for day in c["days"])
            out.writerow([name, *c["place"], c["minutes"], c["visits"], days, *c["gaps"], c["driver"]])
    with open("drivers.csv", "w", newline="") as file:
        out = csv.writer(file)
        out.writerow(["name", "latitude", "longitude"] + [day[:3] for day in WEEKDAYS])
        for name, d in drivers.items():
            out.writerow([name, *d["place"]] + [hours(d["shifts"].get(day, ())) for day in range(7)])


def drive_minutes(a, b):
    (north1, east1), (north2, east2) = map(math.radians, a), map(math.radians, b)
    haversine = (math.sin((north2 - north1) / 2) ** 2
                 + math.cos(north1) * math.cos(north2) * math.sin((east2 - east1) / 2) ** 2)
    return 2 * 6371 * math.asin(math.sqrt(haversine)) * 1.3 / SPEED * 60


def minute_of(line):
    hour, minute = line.split()[0].split(":")
    return int(hour) * 60 + int(minute)


def date_of(day):
    return str(START + datetime.timedelta(day))


def audit_rounds(rounds, customers, drivers, has_dates):
    """Drives each round, and returns the (day, driver) of each customer's visits."""
    visits, seen = defaultdict(list), set()
    rows = {name: row for row, name in enumerate(customers)}
    for title, leave, *stops, back in rounds:
        week, weekday, date, name = re.match(r"Week (\d), (\w+) ?(.*?): (\w+),", title).groups()
        day = (int(week) - 1) * 7 + WEEKDAYS.index(weekday)
        assert date == (date_of(day) if has_dates else ""), title
        assert (day, name) not in seen, title
        seen.add((day, name))
        assert rows[stops[0].split()[-1]] <= rows[stops[-1].split()[-1]], title

        home = drivers[name]["place"]
        now, end = drivers[name]["shifts"][day % 7]
        assert minute_of(leave) == now, title
        here = home
        for legs, line in enumerate(stops + [back], 1):
            customer = None if line is back else customers[line.split()[-1]]
            there = customer["place"] if customer else home
            now += drive_minutes(here, there)
            # The program keeps places to the meter, and rounds up each leg to the second and each
            # printed time to the minute.
            assert now - legs * 0.25 / 60 <= minute_of(line) <= now + 1 + legs * 1.25 / 60, (title, line)
            if customer:
                now += customer["minutes"]
                visits[line.split()[-1]].append((day, name))
            here = there
        assert minute_of(back) <= end, title
    return visits


def days_in_notice(line):
    return sorted(
        (int(week) - 1) * 7 + WEEKDAYS.index(weekday)
        for part in line.split(";")
        for weekday in re.findall(r"\w+day", part)
        for week in ("1234" if "every" in part else re.findall(r"\d", part))
    )


def audit(seed, customer_count, driver_count, effort, has_blank_gaps=False):
    """Returns how many customers were accepted, and how many found no room with any driver."""
    customers, drivers = make_company(seed, customer_count, driver_count)
    if has_blank_gaps:
        leave_gaps_blank(seed, customers)
    write_files(customers, drivers)
    command = [os.environ["PROGRAM"], "customers.csv", "drivers.csv", "--effort", str(effort)]
    has_dates = seed % 2 == 1
    if has_dates:
        command += ["--start", str(START)]
    run = subprocess.run(command, capture_output=True, text=True)
    assert run.stderr == "", run.stderr

    _, *parts = re.split(r"\n== (\w+) ==\n\n", run.stdout)
    sections = defaultdict(list)
    for title, body in zip(parts[::2], parts[1::2]):
        sections[title] = [entry.splitlines() for entry in body.split("\n\n")]

    declined = [entry[0] for entry in sections["DECLINED"]]
    accepted = [entry[0] for entry in sections["NOTICES"]]
    assert sorted(declined + accepted) == sorted(customers)
    assert run.returncode == (1 if declined else 0)
    for name, reason in sections["DECLINED"]:
        customer = customers[name]
        assert ("allowed weekdays" in reason) == (not has_pattern(customer, 1, 28)), name
        assert (" only " in reason) == (gap_limits(customer) is None), name

    visits = audit_rounds(sections["ROUNDS"], customers, drivers, has_dates)
    assert set(visits) == set(accepted)
    for name, driver_line, days_line, count_line, *date_lines in sections["NOTICES"]:
        customer = customers[name]
        days = sorted(day for day, _ in visits[name])
        [driver] = {driver for _, driver in visits[name]}
        assert len(days) == customer["visits"], name
        assert customer["driver"] in ("", driver), name
        assert all(day % 7 in customer["days"] for day in days), name

        low, high = gap_limits(customer)
        two_cycles = days + [day + 28 for day in days]
        assert all(low <= b - a <= high for a, b in zip(two_cycles, two_cycles[1:])), name
        assert driver_line == f"  Your driver is {driver}." and days_in_notice(days_line) == days, name
        assert count_line.split()[1] == str(len(days)), name
        dates = [word for day in days for word in (WEEKDAYS[day % 7][:3], date_of(day))]
        assert " ".join(date_lines[1:]).split() == (dates if has_dates else []), name
    return len(accepted), len(re.findall("No room .* any one driver", run.stdout))


def expect_room_for_everyone(seed, customer_count, driver_count, effort):
    """For a company whose drivers have about twice the hours that its visits need."""
    accepted, without_room = audit(seed, customer_count, driver_count, effort)
    assert without_room == 0 and accepted >= 0.9 * customer_count, (accepted, without_room)


if sys.argv[1:] == ["--largest"]:
    expect_room_for_everyone(21, 10_000, 330, effort=100)
else:
    # Most of these companies have more work than they can take.
    for seed in range(20):
        accepted, _ = audit(seed, 60, 1 + seed % 3, effort=5)
        assert accepted >= 20, seed

    expect_room_for_everyone(20, 300, 10, effort=20)
    expect_room_for_everyone(22, 2000, 66, effort=2)

    accepted, _ = audit(23, 2000, 100, effort=1, has_blank_gaps=True)
    assert accepted >= 1000, accepted
