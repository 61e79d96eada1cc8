#!/usr/bin/env python3
"""Times the checks at a load, when every object has a commitment and every request is held."""
import pathlib

from pty_driver import Program

REDRAW = "\x0c"  # This clears the warnings too, so that the next ones are sent in full.
TERMS = "50,Tue-Sun 7,2"

objects = ["id,title,medium,group,allowance,years,rest_days"]
showings = ["object,venue,opens,closes,lux,hours,travel_days"]
requests = ["id," + showings[0]]
decisions = ["request,outcome,decided_on," + showings[0]]

# Every other object is over its allowance.
for n in range(20_000):
    objects.append(f"O{n},Sheet{n},,,{20_000 if n % 2 else 60_000},5,180")
    for year in [1800, *range(2002, 2034, 4), 2999]:
        showings.append(f"O{n},Hall,{year}-03-01,{year}-05-01,{TERMS}")
showings[-1] = showings[-1].replace("Hall", '"Hall, east"')
for n in range(5_000):
    booking = f"O{n},Hall,2028-03-01,2028-05-01,{TERMS}"
    requests.append(f"R{n},{booking}")
    decisions.append(f"R{n},approved,2027-01-07,{booking}")

folder = pathlib.Path("museum")
folder.mkdir()
sheets = {"objects": objects, "showings": showings, "requests": requests, "decisions": decisions}
for name, rows in sheets.items():
    (folder / f"{name}.csv").write_text("\n".join(rows[:3] if name == "decisions" else rows) + "\n")

# The program writes two files of conditions, and the rest are copies, to spare 10,000 syncs.
with Program("museum", "--today", "2027-01-07") as program:
    program.press("", '"check!" for R1.')
    program.quit()
samples = [(folder / "conditions" / f"R{n}.txt").read_text() for n in range(2)]
for n in range(5_000):
    text = samples[n % 2].replace(f"R{n % 2},", f"R{n},")
    text = text.replace(f"O{n % 2} Sheet{n % 2}", f"O{n} Sheet{n}")
    (folder / "conditions" / f"R{n}.txt").write_text(text)
(folder / "decisions.csv").write_text("\n".join(decisions) + "\n")

with Program("museum", "--today", "2027-01-07") as program:

    def time_step(step, keys, expected):
        print(f"{step}: {program.press(keys, expected):.2f} s")
        program.press(REDRAW, "How Much Light")

    time_step("load", "", "for R1 and 2,499 other requests.")
    time_step("reload", "R", "9,999")
    time_step("undo", "uy", "9,999")
    saved = folder / "decisions.csv"
    saved.write_text(saved.read_text().replace("2028-05-01", "2028-04-01"))
    time_step("refuse other terms", "R", "Restore")
    program.quit()
