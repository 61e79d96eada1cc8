// Starting, reloading and quitting, and the mistakes in the files that stop them.
import server/scenarios { CommandResult, read_file, run_command, write_file }
import /src/fixtures { down, usual_date }
import ./helpers {
  add_row, delete_rows, edit_file, has_row, in_museum, open_museum, press, refused_start, reopen,
  saved_decisions, screen,
}

// Gives showings.csv a last column, with these notes on W-101's rows for 2025 and 2029.
fn add_notes(first: Str, second: Str) {
  notes: [Str; 6] = ["notes", "", "", "", first, second]
  lines = fixtures.example_showings.lines()
  rows = List.filled_by(lines.size, at => "{lines[at]},{notes.get(at) else ""}\n")
  write_file("museum/showings.csv", rows.join(""))
}

test "q quits, and Ctrl-C isn't a success" with scenarios {
  in_museum(() => {
    (key, code) = each(("q", 0), ("\x03", 130))
    app = open_museum()
    app.type_text(key)
    expect app.wait_for_exit(1s) == code
  })
}

test "it says why it can't start" with scenarios {
  in_museum(() => {
    expect run_command("museum").stderr.contains("can't use the terminal")
    expect run_command("attic")
      == CommandResult { exit_code: 1, stderr: "lightleft: \"attic/\": no such file or folder\n" }

    write_file("museum/objects.csv", "id\n")
    expect refused_start() == "lightleft: objects.csv: line 1: no column is named title\n"
  })
}

test "it won't start on a date outside its years" with scenarios {
  in_museum(() => {
    expect refused_start(each("1799-12-31", "3000-01-01"))
      == "lightleft: today must be in the years 1800 to 2999\n"
  })
}

test "R reloads the files, and a mistake in them leaves the queue as it was" with scenarios {
  in_museum(() => {
    app = open_museum()
    press(app, "day", "Approved. Wrote")
    add_row("showings.csv", "W-101,Tour,2026-01-01,2026-01-31,50,8,0")
    press(app, "R", "approved: check!")

    edit_file("showings.csv", "W-101,Tour", "W-999,Tour")
    press(app, "R", "Couldn't reload. showings.csv: line 17: W-999 isn't in objects.csv")
    press(app, down + "ay", "Couldn't save. showings.csv: line 17")
  })
}

test "two ditto marks stop a start, at the first of their rows" with scenarios {
  in_museum(() => {
    (column, place) = each(
      ("venue", "showings.csv: line 5: "),
      ("notes", "showings.csv: line 5: "),
      ("medium", "objects.csv: line 3: "),
    )
    match column {
      "venue" => {
        edit_file("showings.csv", "Gallery 4,2025", "\",2025")
        edit_file("showings.csv", "W-101,Marsh centenary", "W-101,\"")
      }
      "notes" => add_notes("\"", "\"")
      else => {
        edit_file("objects.csv", "Fog,Watercolor", "Fog,\"")
        edit_file("objects.csv", "Watercolor and gouache", "\"")
      }
    }

    told = refused_start()
    expect told.contains(place) and told.contains("quote mark")
  })
}

test "a note of two lines hides no showing" with scenarios {
  in_museum(() => {
    add_notes("\"Glazed, UV film\nChecked, no change\"", "")
    expect screen(open_museum()).contains("15,000 lux-hours over")
  })
}

test "a venue of two lines reaches the borrower as one" with scenarios {
  in_museum(() => {
    edit_file("requests.csv", "Museum of Dress", "\"Museum of Dress{each("\n", "\r\n")}East Wing\"")
    app = open_museum()
    press(app, down + "a", "for Museum of Dress East Wing")
    press(app, "y", "Approved. Wrote")
    for name in ["conditions/R-02.txt", "calendar.txt"] {
      expect read_file("museum/{name}")?.contains("Museum of Dress East Wing") == true
    }

    expect has_row(reopen(app, usual_date, 1), "R-02", "approved")
  })
}

test "it won't start with part of a rotation" with scenarios {
  in_museum(() => {
    add_row("requests.csv", "G-3,W-101,Harbor year,2027-09-14,2028-09-10,60,Tue-Sun 7,2")
    app = open_museum()
    press(app, down.repeat(6) + "oay", "Approved. Wrote conditions/G-3.txt")
    app.type_text("q")
    expect app.wait_for_exit(1s) == 0

    var rows = saved_decisions().lines().map(line => "{line}\n")
    _ = rows.remove(each(1, 2, 3))
    write_file("museum/decisions.csv", rows.join(""))
    expect refused_start()
      == "lightleft: decisions.csv: line 2: G-3's rotation has only 2 of its 3 turns\n"
  })
}

test "it won't start without a declined request's object, until that decision goes" with scenarios {
  in_museum(() => {
    app = open_museum()
    press(app, down + down + "xy", "Declined R-03")
    app.signal(:kill)
    for name in ["objects.csv", "showings.csv", "requests.csv"] { delete_rows(name, "T-305") }
    expect refused_start() == "lightleft: decisions.csv: line 2: T-305 isn't in objects.csv\n"

    delete_rows("decisions.csv", "R-03")
    expect not screen(open_museum()).contains("R-03")
  })
}
