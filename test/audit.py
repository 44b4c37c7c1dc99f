#!/usr/bin/env python3
"""Runs the built program on made-up companies, and audits what it prints against the spec.

This shares nothing with the program: it reads only the printed text, and has its own distances.
"""
import csv
import datetime
import math
import os
import random
import re
import subprocess
import sys
from collections import defaultdict

WEEKDAYS = "Monday Tuesday Wednesday Thursday Friday Saturday Sunday".split()
SPEED = 40
START = datetime.date(2028, 2, 14)  # Its cycle has a leap day.


def make_company(seed, customer_count, driver_count):
    rng = random.Random(seed)
    width = 0.015 * math.sqrt(customer_count)

    def place():
        return (51 + rng.random() * width, -2 + rng.random() * width)

    drivers = {}
    for number in range(driver_count):
        starts = {day: rng.randrange(360, 600) for day in rng.sample(range(7), rng.randint(3, 6))}
        shifts = {day: (start, start + rng.randrange(180, 540)) for day, start in starts.items()}
        drivers[f"D{number}"] = {"place": place(), "shifts": shifts, "break": 0}

    customers = {}
    for number in range(customer_count):
        visits = rng.choice([1, 1, 2, 2, 4, 8, rng.randint(1, 12)])
        customers[f"C{number}"] = {
            "place": place(),
            "minutes": rng.randint(1, 60),
            "visits": visits,
            "days": rng.sample(range(7), rng.randint(3, 7)),
            "gaps": (max(28 // visits - rng.randrange(3), 1), -(-28 // visits) + rng.randrange(3)),
            "driver": rng.choice(list(drivers)) if rng.random() < 0.05 else "",
        }
    return customers, drivers


def leave_gaps_blank(seed, customers):
    """Also gives them few weekdays, so that many of the defaults won't do."""
    rng = random.Random(seed)
    for c in customers.values():
        c["visits"] = rng.choice([c["visits"], rng.randint(1, 17)])
        c["days"] = rng.sample(range(7), rng.randint(1, 4))
        low, high = rng.randint(1, 28 // c["visits"]), -(-28 // c["visits"]) + rng.randrange(6)
        c["gaps"] = rng.choice([(None, None), (low, None), (None, high)])


def give_breaks(seed, drivers):
    rng = random.Random(seed)
    for d in drivers.values():
        d["break"] = rng.choice([0, 30, 45, rng.randint(1, 120)])


def has_pattern(customer, low, high):
    repeats = math.gcd(customer["visits"], 4)
    for first in customer["days"]:
        last = first + 28 // repeats
        allowed = {day for day in range(first, last + 1) if day % 7 in customer["days"]}
        reached = {first}
        for _ in range(customer["visits"] // repeats):
            reached = allowed & {day + gap for day in reached for gap in range(low, high + 1)}
        if last in reached:
            return True
    return False


def gap_limits(customer):
    """The least and greatest gaps, by the rule in README.md, or None if no pattern keeps them."""
    visits, (stated_low, stated_high) = customer["visits"], customer["gaps"]
    slack = 0 if visits in (1, 2, 4, 8, 12) else 1
    for wider in range(slack, 29):
        low = stated_low or max(28 // visits - wider, 1)
        high = stated_high or min(-(-28 // visits) + wider, 28)
        if has_pattern(customer, low, high):
            return low, high
    return None


def write_files(customers, drivers):
    def hours(shift):
        return "-".join(f"{minute // 60}:{minute % 60:02}" for minute in shift)

    with open("customers.csv", "w", newline="") as file:
        out = csv.writer(file)
        out.writerow("name latitude longitude minutes visits days min_gap max_gap driver".split())
        for name, c in customers.items():
            days = ", ".join(WEEKDAYS[day] for day in c["days"])
            out.writerow([name, *c["place"], c["minutes"], c["visits"], days, *c["gaps"], c["driver"]])
    with open("drivers.csv", "w", newline="") as file:
        out = csv.writer(file)
        out.writerow(["name", "latitude", "longitude", "break"] + [day[:3] for day in WEEKDAYS])
        for name, d in drivers.items():
            week = [hours(d["shifts"].get(day, ())) for day in range(7)]
            out.writerow([name, *d["place"], d["break"] or "", *week])


def drive_minutes(a, b):
    (north1, east1), (north2, east2) = map(math.radians, a), map(math.radians, b)
    haversine = (math.sin((north2 - north1) / 2) ** 2
                 + math.cos(north1) * math.cos(north2) * math.sin((east2 - east1) / 2) ** 2)
    return 2 * 6371 * math.asin(math.sqrt(haversine)) * 1.3 / SPEED * 60


def minute_of(line):
    hour, minute = line.split()[0].split(":")
    return int(hour) * 60 + int(minute)


def date_of(start, day):
    return str(start + datetime.timedelta(day)) if start else ""


def visit_lines(lines):
    return [line for line in lines if "Break" not in line]


def audit_break(title, lines, minutes, ends, work):
    """`ends` are the visits' and `work` is the whole round's, in minutes from home with no break."""
    # This covers the difference between these distances and the program's.
    margin = len(lines) * 1.25 / 60
    positions = [at for at, line in enumerate(lines) if "Break" in line]
    if not positions:
        assert minutes == 0 or work <= 240 + margin, title
        return

    [at] = positions
    assert minutes > 0 and work > 240 - margin and at > 0, title
    assert at == 1 or ends[at - 1] <= 240 + margin, title
    assert all(end > 240 - margin for end in ends[at:]), title


def audit_rounds(rounds, customers, drivers, start):
    """Drives each round, and returns the (day, driver) of each customer's visits."""
    visits, seen = defaultdict(list), set()
    rows = {name: row for row, name in enumerate(customers)}
    for title, leave, *lines, back in rounds:
        stops = visit_lines(lines)
        week, weekday, date, name = re.match(r"Week (\d), (\w+) ?(.*?): (\w+),", title).groups()
        day = (int(week) - 1) * 7 + WEEKDAYS.index(weekday)
        assert date == date_of(start, day), title
        assert (day, name) not in seen, title
        seen.add((day, name))
        assert rows[stops[0].split()[-1]] <= rows[stops[-1].split()[-1]], title

        home = drivers[name]["place"]
        now, end = drivers[name]["shifts"][day % 7]
        assert minute_of(leave) == now, title
        here, legs, work, ends = home, 0, 0, []
        for before, line in zip([leave] + lines, lines + [back]):
            if "Break" in line:
                assert line.split()[1:] == ["Break", "for", str(drivers[name]["break"]), "min"], title
                assert minute_of(line) == minute_of(before) + int(before.split()[1]), title
                now += drivers[name]["break"]
                continue

            legs += 1
            customer = None if line is back else customers[line.split()[-1]]
            there = customer["place"] if customer else home
            now += drive_minutes(here, there)
            work += drive_minutes(here, there)
            # The program keeps places to the meter, and rounds up each leg to the second and each
            # printed time to the minute.
            assert now - legs * 0.25 / 60 <= minute_of(line) <= now + 1 + legs * 1.25 / 60, (title, line)
            if customer:
                now += customer["minutes"]
                work += customer["minutes"]
                ends.append(work)
                visits[line.split()[-1]].append((day, name))
            here = there
        assert minute_of(back) <= end, title
        audit_break(title, lines, drivers[name]["break"], ends, work)
    return visits


def days_in_notice(line):
    return sorted(
        (int(week) - 1) * 7 + WEEKDAYS.index(weekday)
        for part in line.split(";")
        for weekday in re.findall(r"\w+day", part)
        for week in ("1234" if "every" in part else re.findall(r"\d", part))
    )


def audit(seed, customer_count, driver_count, effort, has_blank_gaps=False, has_breaks=False):
    """Returns how many customers were accepted, and how many found no room with any driver."""
    customers, drivers = make_company(seed, customer_count, driver_count)
    if has_blank_gaps:
        leave_gaps_blank(seed, customers)
    if has_breaks:
        give_breaks(seed, drivers)
    printed, sections, _ = audit_run(customers, drivers, effort, start=START if seed % 2 else None)
    assert ("Break for" in printed) == has_breaks, seed
    return len(sections["NOTICES"]), len(re.findall("No room .* any one driver", printed))


def audit_run(customers, drivers, effort, start, options=()):
    """Returns what was printed, its sections, and the (day, driver) of each customer's visits."""
    write_files(customers, drivers)
    command = [os.environ["PROGRAM"], "customers.csv", "drivers.csv", "--effort", str(effort), *options]
    if start:
        command += ["--start", str(start)]
    run = subprocess.run(command, capture_output=True, text=True)
    assert run.stderr == "", run.stderr

    _, *parts = re.split(r"\n== (\w+) ==\n\n", run.stdout)
    sections = defaultdict(list)
    for title, body in zip(parts[::2], parts[1::2]):
        sections[title] = [entry.splitlines() for entry in body.split("\n\n")]

    declined = [entry[0] for entry in sections["DECLINED"]]
    accepted = [entry[0] for entry in sections["NOTICES"]]
    assert sorted(declined + accepted) == sorted(customers)
    assert run.returncode == (1 if declined else 0)
    for name, reason in sections["DECLINED"]:
        customer = customers[name]
        assert ("allowed weekdays" in reason) == (not has_pattern(customer, 1, 28)), name
        assert (" only " in reason) == (gap_limits(customer) is None), name

    visits = audit_rounds(sections["ROUNDS"], customers, drivers, start)
    assert set(visits) == set(accepted)
    for name, driver_line, days_line, count_line, *date_lines in sections["NOTICES"]:
        customer = customers[name]
        days = sorted(day for day, _ in visits[name])
        [driver] = {driver for _, driver in visits[name]}
        assert len(days) == customer["visits"], name
        assert customer["driver"] in ("", driver), name
        assert all(day % 7 in customer["days"] for day in days), name

        low, high = gap_limits(customer)
        two_cycles = days + [day + 28 for day in days]
        assert all(low <= b - a <= high for a, b in zip(two_cycles, two_cycles[1:])), name
        assert driver_line == f"  Your driver is {driver}." and days_in_notice(days_line) == days, name
        assert count_line.split()[1] == str(len(days)), name
        dates = [word for day in days for word in (WEEKDAYS[day % 7][:3], date_of(start, day))]
        assert " ".join(date_lines[1:]).split() == (dates if start else []), name
    return run.stdout, sections, dict(visits)


def read_saved(sections, customers, start):
    """Checks plan.csv against the printed rounds, and returns each (day, driver)'s stops."""
    rounds, rows = {}, ["week day date driver name address minutes".split()]
    for title, _, *stops, _ in sections["ROUNDS"]:
        week, weekday, driver = re.match(r"Week (\d), (\w+).*?: (\w+),", title).groups()
        day = (int(week) - 1) * 7 + WEEKDAYS.index(weekday)
        rounds[day, driver] = [line.split()[-1] for line in visit_lines(stops)]
        rows += [[week, weekday[:3], date_of(start, day), driver, name, "", str(customers[name]["minutes"])]
                 for name in rounds[day, driver]]
    with open("plan.csv", newline="") as file:
        assert list(csv.reader(file)) == rows
    return rounds


def change_company(seed, customers, drivers):
    """A twentieth of the customers leave, as many join and more change. So do some drivers."""
    rng = random.Random(seed)
    others = list(make_company(seed + 1000, len(customers), len(drivers))[0].values())
    later_drivers = {name: d for name, d in drivers.items() if name == "D0" or rng.random() > 0.05}
    for name in rng.sample(list(later_drivers), 1 + len(drivers) // 20):
        shifts = {day: (start, end - 30) for day, (start, end) in drivers[name]["shifts"].items()}
        later_drivers[name] = {**drivers[name], "shifts": shifts}

    rows = []
    for (name, c), other in zip(customers.items(), others):
        fields = {0: ["minutes"], 1: ["place"], 2: ["days"], 3: ["visits", "gaps"]}.get(rng.randrange(40), [])
        changed = {**c, **{field: other[field] for field in fields}}
        rows.append((name, changed) if rng.random() > 0.05 else (f"New{name}", other))
    rng.shuffle(rows)
    return {name: {**c, "driver": c["driver"] if c["driver"] in later_drivers else ""}
            for name, c in rows}, later_drivers


def spare_minutes(customers, driver, day, stops):
    start, end = driver["shifts"].get(day % 7, (0, 0))
    places = [driver["place"], *(customers[name]["place"] for name in stops), driver["place"]]
    driving = sum(drive_minutes(a, b) for a, b in zip(places, places[1:]))
    work = driving + sum(customers[name]["minutes"] for name in stops)
    # A round that's within half a minute of being long may be so by the program's distances.
    return end - start - work - (driver["break"] if work > 239.5 else 0)


def audit_changes(printed, sections, customers, before, after, has_run):
    """`before` is in saved order. It hasn't run if it has the same start as `after`."""
    gone = [name for name in before if name not in customers]
    changed = [name for name in list(customers) + gone if before.get(name) != after.get(name)]
    assert [entry[0] for entry in sections["CHANGES"]] == changed

    counts = {"Kept": len(after.keys() - changed), "Moved": 0, "New": 0, "Stopped": 0}
    for name, line, *more in sections["CHANGES"]:
        kind = "New" if name not in before else "Moved" if name in after else "Stopped"
        counts[kind] += 1
        if kind == "New":
            assert line == "  New.", name
        else:
            assert line.startswith(f"  {kind}. It was {before[name][0][1]}, "), name
            assert days_in_notice(line.split(",", 1)[1]) == [day for day, _ in before[name]], name

        warnings = []
        if kind == "Moved":
            (low, high), gap = gap_limits(customers[name]), after[name][0][0] + 28 - before[name][-1][0]
            if not low <= gap <= high:
                warnings = [f"  The changeover gap is {gap} day{'s' * (gap > 1)}, outside their limits."]
            if not has_run and [day for day, _ in before[name]] != [day for day, _ in after[name]]:
                warnings = ["  The changeover gap is unknown, as the saved plan may not have begun."]
        assert more == warnings, name

    totals = ", ".join(f"{count:,} {kind.lower()}" for kind, count in counts.items())
    assert printed.splitlines()[2] == f"Since the saved plan: {totals}."


def audit_keeping(seed, customer_count, driver_count, effort, adds_breaks=False):
    """Saves a plan, changes the company and keeps to the plan, and then keeps to that one."""
    earlier, earlier_drivers = make_company(seed, customer_count, driver_count)
    start = START if seed % 2 else None
    _, sections, before = audit_run(earlier, earlier_drivers, min(effort, 2), start, ["--save", "plan.csv"])
    saved_rounds = read_saved(sections, earlier, start)

    customers, drivers = change_company(seed, earlier, earlier_drivers)
    if adds_breaks:
        give_breaks(seed, drivers)
    options = ["--keep", "plan.csv", "--save", "plan.csv"]
    has_run = seed % 4 != 1
    if start and has_run:
        start += datetime.timedelta(28)
    printed, sections, after = audit_run(customers, drivers, effort, start, options)
    read_saved(sections, customers, start)
    audit_changes(printed, sections, customers, before, after, has_run)

    # Half a minute to spare covers the difference between these distances and the program's.
    still_fit = {
        (day, driver) for (day, driver), stops in saved_rounds.items()
        if driver in drivers
        and spare_minutes(customers, drivers[driver], day, [s for s in stops if s in customers]) > 0.5
    }
    undisturbed = [name for name, visits in before.items()
                   if customers.get(name) == earlier[name] and still_fit.issuperset(visits)]
    assert undisturbed and all(after.get(name) == before[name] for name in undisturbed)

    _, _, again = audit_run(customers, drivers, 0, start, options)
    assert all(again.get(name) == visits for name, visits in after.items())


def audit_replacing(seed, customer_count, driver_count, effort):
    """Saves a plan, and keeps to it with every driver renamed and in another order."""
    customers, drivers = make_company(seed, customer_count, driver_count)
    give_breaks(seed, drivers)
    _, _, before = audit_run(customers, drivers, 2, None, ["--save", "plan.csv"])

    names = random.Random(seed).sample(list(drivers), driver_count)
    drivers = {f"New{name}": drivers[name] for name in names}
    customers = {name: {**c, "driver": c["driver"] and f"New{c['driver']}"} for name, c in customers.items()}
    printed, sections, after = audit_run(customers, drivers, effort, None, ["--keep", "plan.csv"])
    audit_changes(printed, sections, customers, before, after, has_run=True)
    for name, visits in before.items():
        assert [day for day, _ in after.get(name, [])] == [day for day, _ in visits], name


def expect_room_for_everyone(seed, customer_count, driver_count, effort, has_breaks=False):
    """For a company whose drivers have about twice the hours that its visits need."""
    accepted, without_room = audit(seed, customer_count, driver_count, effort, has_breaks=has_breaks)
    assert without_room == 0 and accepted >= 0.9 * customer_count, (accepted, without_room)


if sys.argv[1:] == ["--largest"]:
    expect_room_for_everyone(21, 10_000, 330, effort=100)
    audit_keeping(24, 10_000, 330, effort=100)
    expect_room_for_everyone(26, 10_000, 330, effort=100, has_breaks=True)
    audit_keeping(27, 10_000, 330, effort=100, adds_breaks=True)
    audit_replacing(29, 10_000, 330, effort=100)
else:
    # Most of these companies have more work than they can take.
    for seed in range(20):
        accepted, _ = audit(seed, 60, 1 + seed % 3, effort=5)
        assert accepted >= 20, seed

    expect_room_for_everyone(20, 300, 10, effort=20)
    expect_room_for_everyone(22, 2000, 66, effort=2)

    accepted, _ = audit(23, 2000, 100, effort=1, has_blank_gaps=True)
    assert accepted >= 1000, accepted

    for seed in range(10):
        audit_keeping(seed, 100, 1 + seed % 4, effort=5)

    audit_keeping(25, 2000, 66, effort=2)

    for seed in range(10):
        audit(seed, 150, 4, effort=5, has_breaks=True)
        audit_keeping(seed, 100, 4, effort=5, adds_breaks=True)

    expect_room_for_everyone(28, 2000, 66, effort=2, has_breaks=True)

    audit_replacing(30, 210, 3, effort=20)
    audit_replacing(31, 1000, 20, effort=0)
