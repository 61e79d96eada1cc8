#!/usr/bin/env python3
"""Times the search for a rotation in the built program."""
import datetime

import museum
from pty_driver import DOWN, REDRAW, Program

WEEK = 7 * 8 * 50  # lux-hours
YEAR = "2028-01-01,2028-12-31"

objects, showings, requests = [], [], []
steps = []


def add_group(name, weeks, years, dates, expected, limit=None, is_logged=False):
    """Each object has the light for its number of weeks, beside what it has had."""
    for n, room in enumerate(weeks):
        objects.append(f"{name}{n},Sheet,,{name},{room * WEEK + 400},{years},30")
        showings.append(f"{name}{n},Hall,1800-01-01,1800-01-01,50,8,0")
        showings.append(f"{name}{n},Hall,2026-01-01,2026-01-01,50,8,0")
        for day in range(3650 if is_logged else 0):
            on = datetime.date(2016, 1, 1) + datetime.timedelta(day)
            showings.append(f"{name}{n},Hall,{on},{on},1,0,0")
    requests.append(f"{name},{name}0,Hall,{dates},50,8,2")
    steps.append((name, expected, limit))


# A year's run and a group of 30 have to take under two seconds, however long the period is.
rising = [1 + n * 12 // 30 for n in range(30)]
add_group("NONE", rising, 5, YEAR, "No rotation fits", limit=2)
add_group("FOUR", [14] * 30, 5, YEAR, "4 FOUR3", limit=2)
add_group("LOGGED", [14] * 30, 10, YEAR, "4 LOGGED3", limit=2, is_logged=True)
add_group("CENTURY-NONE", rising, 100, YEAR, "No rotation fits", limit=2)
add_group("CENTURY", [14] * 30, 100, YEAR, "4 CENTURY3", limit=2)

add_group("BOX", [1 + n * 12 // 1000 for n in range(1000)], 5, YEAR, "No rotation fits")
add_group("AGES", [12_000] * 4, 100, "2200-01-01,2999-12-31", "2 AGES1")
add_group("AGES-NONE", [3_000] * 30, 100, "2200-01-01,2999-12-31", "No rotation fits")

museum.write(objects=objects, showings=showings, requests=requests)

with Program() as program:
    for at, (name, expected, limit) in enumerate(steps):
        program.press(DOWN + REDRAW if at else "", f"{name}0 Sheet")
        seconds = program.time_step(name, "o", expected)
        assert limit is None or seconds < limit
    program.quit()
