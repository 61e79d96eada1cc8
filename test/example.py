#!/usr/bin/env python3
"""Works through a copy of the example folder in the built program."""
import csv
import pathlib
import shutil

import museum
from pty_driver import DOWN, ESCAPE, REDRAW, Program

shutil.copytree(pathlib.Path(__file__).parent.parent / "example", museum.FOLDER)

with Program() as program:
    # These are the steps in README.md.
    program.press("", "15,000 lux-hours over")
    program.press("s" + REDRAW, "360 lux-hours left")
    program.press("a", "Approve R-01?")
    program.press("y", "Approved.")
    program.press("v", "CONDITIONS OF DISPLAY")
    program.press(ESCAPE, "How Much Light")

    program.press(DOWN * 3 + "r", "Related objects")
    program.press("\rda", "Offer T-211 for R-04?")
    program.press("y", "Offered.")
    program.quit()

with open(museum.FOLDER / "decisions.csv", encoding="utf-8-sig") as file:
    decisions = [(row["request"], row["object"], row["closes"]) for row in csv.DictReader(file)]
assert decisions == [("R-01", "W-101", "2027-12-01"), ("R-04", "T-211", "2028-08-27")], decisions
assert "14 Sep 2027 to 1 Dec 2027" in (museum.FOLDER / "conditions/R-01.txt").read_text()
assert "R-01 approved" in (museum.FOLDER / "calendar.txt").read_text(encoding="utf-8")
