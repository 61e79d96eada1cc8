// What's kept, and what the curator is told, when the disk or the program fails.
import tasks
import server/scenarios { read_file }
import /src/fixtures { down }
import ./helpers {
  approved_requests, deny_access_to, in_museum, open_museum, press, robe_closing_on, screen,
  screen_words,
}

test "whatever fails, an approval that was reported is kept with its documents" with scenarios {
  in_museum(() => {
    app = open_museum()
    press(app, "day", "Approved. Wrote")
    press(app, down + "a", "Approve R-02?")
    simulate(() => {
      app.type_text("y")
      _ = tasks.sleep(1m)
    })

    // A program that was stopped has cleared its screen, so its earlier output is searched too.
    was_reported =
      [screen(app), app.terminal_output()].any(text => text.contains("R-02 was approved"))
    app.signal(:kill)
    _ = open_museum()
    is_kept = approved_requests().has("R-02")
    expect approved_requests().has("R-01") and (is_kept or not was_reported)
    expect (read_file("museum/conditions/R-02.txt") is not none) == is_kept
    expect read_file("museum/calendar.txt")?.contains("R-02") == is_kept
  })
}

test "the curator is told if a document couldn't be written" with scenarios {
  in_museum(() => {
    app = open_museum()
    deny_access_to("calendar.txt")
    press(app, "day", "Decisions are saved, but the conditions or the calendar")
    expect not screen(app).contains("Wrote") and approved_requests() == ["R-01"]
  })
}

test "an undo that fails on a full disk says that the conditions are missing" with scenarios {
  in_museum(() => {
    app = open_museum()
    press(app, "day", "Approved. Wrote")
    scenarios.main_host().edit_disk(disk => disk.max_file_size = 0)
    press(app, "uy", "Couldn't save.")
    expect approved_requests() == ["R-01"] and read_file("museum/conditions/R-01.txt") is none
    expect screen(app).contains("the conditions or the calendar couldn't be written")
  })
}

test "wherever the disk gives out, the curator is told of all that's left undone" with scenarios {
  set_time_limit(120s)
  in_museum(() => {
    app = open_museum()
    is_undo = each(false, true)
    if is_undo { press(app, "day", "Approved. Wrote") }
    if each(false, true) {
      size = each(0, 400, 1000)  // Room for no file, for the decisions, and for the conditions.
      scenarios.main_host().edit_disk(disk => disk.max_file_size = size)
    } else {
      syncs = each(0..8)
      scenarios.main_host().edit_disk(disk => disk.syncs_before_failure = syncs)
    }

    app.type_text(if is_undo { "uy" } else { "day" })
    _ = tasks.sleep(1m)
    told = screen_words(app)
    is_held = approved_requests() == ["R-01"]
    expect is_held != is_undo or told.contains("Couldn't save.")

    are_current = (read_file("museum/conditions/R-01.txt") is not none) == is_held
      and read_file("museum/calendar.txt")?.contains("R-01") == is_held
    expect are_current or told.contains("the conditions or the calendar")
  })
}

test "a close that's refused doesn't hide a document that couldn't be written" with scenarios {
  in_museum(() => {
    app = robe_closing_on("2027-09-26")
    deny_access_to("calendar.txt")
    press(app, "e", "close is the one that's held")
    expect screen(app).contains("the conditions or the calendar couldn't be written")
  })
}
