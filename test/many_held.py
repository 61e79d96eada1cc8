#!/usr/bin/env python3
"""Times the checks at a load, when every object has a commitment and every request is held."""
import museum
from pty_driver import REDRAW, Program

TERMS = "50,Tue-Sun 7,2"

objects, showings, requests, decisions = [], [], [], []

# Every other object is over its allowance.
for n in range(20_000):
    objects.append(f"O{n},Sheet{n},,,{20_000 if n % 2 else 60_000},5,180")
    for year in [1800, *range(2002, 2034, 4), 2999]:
        showings.append(f"O{n},Hall,{year}-03-01,{year}-05-01,{TERMS}")
showings[-1] = showings[-1].replace("Hall", '"Hall, east"')
for n in range(5_000):
    booking = f"O{n},Hall,2028-03-01,2028-05-01,{TERMS}"
    requests.append(f"R{n},{booking}")
    decisions.append(f"R{n},approved,{museum.TODAY},{booking}")

museum.write(objects=objects, showings=showings, requests=requests, decisions=decisions[:2])

# The program writes two files of conditions, and the rest are copies, to spare 10,000 syncs.
with Program() as program:
    program.press("", '"check!" for R1.')
    program.quit()
samples = [(museum.FOLDER / "conditions" / f"R{n}.txt").read_text() for n in range(2)]
for n in range(5_000):
    text = samples[n % 2].replace(f"R{n % 2},", f"R{n},")
    text = text.replace(f"O{n % 2} Sheet{n % 2}", f"O{n} Sheet{n}")
    (museum.FOLDER / "conditions" / f"R{n}.txt").write_text(text)
museum.write(decisions=decisions)

with Program() as program:

    def time_and_redraw(step, keys, expected):
        program.time_step(step, keys, expected)
        program.press(REDRAW, "How Much Light")

    time_and_redraw("load", "", "for R1 and 2,499 other requests.")
    time_and_redraw("reload", "R", "9,999")
    time_and_redraw("undo", "uy", "9,999")
    museum.edit("decisions.csv", "2028-05-01", "2028-04-01")
    time_and_redraw("refuse other terms", "R", "Restore")
    program.quit()
