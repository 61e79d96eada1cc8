"""Writes the folder that the scripts in test/ open the program on."""
import pathlib

FOLDER = pathlib.Path("museum")
TODAY = "2027-01-07"

BOOKING = "object,venue,opens,closes,lux,hours,travel_days"
HEADINGS = {
    "objects": "id,title,medium,group,allowance,years,rest_days",
    "showings": BOOKING,
    "requests": f"id,{BOOKING}",
    "decisions": f"request,outcome,decided_on,{BOOKING}",
}


def write(**sheets):
    """Writes each list of rows under its headings, so `objects=rows` makes objects.csv."""
    FOLDER.mkdir(exist_ok=True)
    for name, rows in sheets.items():
        (FOLDER / f"{name}.csv").write_text("\n".join([HEADINGS[name], *rows]) + "\n")


def edit(name, was, now, count=-1):
    path = FOLDER / name
    text = path.read_text()
    assert was in text, f"{name} has no {was!r}"
    path.write_text(text.replace(was, now, count))
