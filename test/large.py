#!/usr/bin/env python3
"""Runs a large collection and the extremes of each range through the built program."""
import datetime

import museum
from pty_driver import DOWN, UP, Program

objects, showings, requests = [], [], []

# An object whose light was logged day by day for thirty years.
objects.append("LOG,Logged,,,75000,10,30")
for n in range(30 * 365):
    day = datetime.date(1997, 1, 1) + datetime.timedelta(n)
    showings.append(f"LOG,Hall,{day},{day},2,8,0")
requests.append("A,LOG,Hall,2027-06-01,2027-12-01,50,8,0")

# The longest period and the longest, brightest showings.
objects.append("MAX,Greatest,,,1000000000000,100,0")
showings.append("MAX,Hall,1800-01-01,2026-12-31,200000,24,36600")
requests.append("B,MAX,Hall,2200-01-01,2999-12-31,200000,24,0")

# A showing a little longer than its period that is barely too much, whenever it starts.
objects.append("NEAR,Barely,,,219142,100,0")
requests.append("C,NEAR,Hall,2028-01-01,2128-01-06,1,Mon-Sat 7,0")

for n in range(20_000):
    objects.append(f"O{n},Sheet{n},,Box {n // 1000},75000,5,180")
    for year in range(1990, 2030, 4):
        showings.append(f"O{n},Hall,{year}-03-01,{year}-05-01,50,Tue-Sun 7,2")
for n in range(5_000):
    requests.append(f"R{n},O{n % 10},Hall,2028-03-01,2028-06-01,50,Tue-Sun 7,2")

museum.write(objects=objects, showings=showings, requests=requests)

with Program() as program:
    for step, keys, expected in [
        ("load", "", "LOG Logged"),
        ("history", "h", "Venue and hours"),
        ("longest showing", "q" + DOWN, "MAX Greatest"),
        ("no start fits", DOWN, "NEAR Barely"),
        ("ordinary request", DOWN, "O0 Sheet0"),
        ("related", "r", "Related objects"),
        ("confirm", "\ra", "Offer O1 for R0?"),
        ("save", "y", "Offered."),
        ("calendar", "c", "DISPLAY CALENDAR"),
    ]:
        program.time_step(step, keys, expected)
    program.press("q", "How Much Light")

    # The offer is kept up longer, and then the longest showing is cut short and put back.
    museum.edit("requests.csv", "2028-06-01", "2028-06-08", 1)
    for step, keys, expected in [
        ("ask about a new close", "e", "instead of 1 Jun 2028"),
        ("save a new close", "y", "Changed the close."),
        ("approve the longest", UP * 2 + "say", "Approved."),
    ]:
        program.time_step(step, keys, expected)
    for was, closes in [("2999-12-31", "2200-01-01"), ("2200-01-01", "2999-12-31")]:
        museum.edit("requests.csv", f"{was},200000", f"{closes},200000")
        program.time_step(f"ask about {closes}", "e", "lux-hours in all")
        program.time_step("save it", "y", "Changed the close.")
    program.quit()
