// Giving a held showing the close that's in its row.
import tasks
import server/scenarios { read_file, remove_file, start_command, write_file }
import /src/fixtures { down, up, usual_date }
import ./helpers {
  add_row, delete_rows, edit_file, edit_requests, expect_close_refused, has_row, in_museum,
  museum_files, open_museum, press, reopen, robe_closing_on, saved_decisions, screen, screen_words,
  take_close,
}

test "a showing that has opened is kept up longer, and still can't be undone" with scenarios {
  in_museum(() => {
    app = reopen(robe_closing_on("2027-10-24"), "2027-09-01", 1)
    before = museum_files()
    press(app, "e", "It would close on 24 Oct 2027, instead of 26 Sep 2027.")
    press(app, "n", "press e to take its new close")
    expect museum_files() == before

    take_close(app, ["44,100 lux-hours in all"])
    expect has_row(app, "R-02", "approved")
    again = reopen(app, "2027-09-01", 1)
    expect has_row(again, "R-02", "approved") and screen(again).contains("70,200 lux-hours left")
    written = read_file("museum/conditions/R-02.txt") else ""
    for words in [
      "approved on 1 Sep 2027",
      "25 Oct 2027 to 27 Oct 2027",
      "28 Oct 2027 to 24 Feb 2028",
    ] {
      expect written.contains(words)
    }

    expect read_file("museum/calendar.txt")?.contains("24 Oct  T-211  closes") == true
    press(again, "u", "The object has already left")
  })
}

test "a dimmer showing keeps its brightness, if the row has that or the one it asked for"
    with scenarios {
  in_museum(() => {
    app = open_museum()
    press(app, "day", "Approved. Wrote")
    lux = each(60, 40, 45)
    edit_requests(app, "2028-01-09,60", "2027-12-19,{lux}")
    if lux == 45 {
      expect_close_refused(app, "other terms are neither")
      expect has_row(app, "R-01", "approved: changed!")
    } else {
      take_close(app, ["25,200 lux-hours in all"])
      expect has_row(app, "R-01", "approved") and screen(app).contains("97 days at 40 lux")
    }
  })
}

test "the row's close is taken as a date, even if that cuts a later showing short" with scenarios {
  in_museum(() => {
    app = open_museum()
    press(app, down + down + "lay", "Approved. Wrote")
    edit_file("requests.csv", "2027-12-19", "2027-12-26")
    take_close(app, [
      "It would close on 26 Dec 2027, instead of 25 Feb 2028.",
      "9 Dec 2027 to 26 Dec 2027, 18 days",
      "It would use 3,000 lux-hours in all.",
    ])
    expect has_row(reopen(app, usual_date, 2), "R-03", "approved")
  })
}

test "an offer takes a new close, once" with scenarios {
  in_museum(() => {
    app = open_museum()
    press(app, "r\ray", "Offered. Wrote")
    edit_requests(app, "2028-01-09", "2028-01-23")
    take_close(app, ["W-102 Harbor in Fog", "51,300 lux-hours in all"])
    expect has_row(app, "R-01", "offered W-102")
    expect_close_refused(app, "close is the one that's held")
  })
}

test "a rotation's last turn takes the new close, if it keeps seven days" with scenarios {
  in_museum(() => {
    app = open_museum()
    press(app, down.repeat(3) + "oay", "Approved. Wrote")
    edit_requests(app, "2028-08-27", "2028-09-10")
    take_close(app, ["T-211 Summer Robe", "105,300 lux-hours in all"])
    expect has_row(app, "R-04", "rotation")
    expect screen_words(app).contains("Kimono 4 Mar 2028 to 7 Apr 2028 35 days ✓ 675 left")
    expect screen_words(app).contains("Robe 8 Apr 2028 to 10 Sep 2028 156 days ✓ 9,000 left")

    edit_requests(app, "2028-09-10", "2028-04-13")
    expect_close_refused(app, "under seven days")
    edit_requests(app, "2028-04-13", "2028-04-14")
    take_close(app, ["4,725 lux-hours in all"])
  })
}

test "the old close and the new one may be today, and no earlier" with scenarios {
  in_museum(() => {
    app = reopen(robe_closing_on("2027-08-31"), "2027-09-01", 1)
    if each(false, true) {
      expect_close_refused(app, "The new close is before today.")
      edit_requests(app, "2027-08-31", "2027-09-01")
      take_close(app, ["28,000 lux-hours in all"])
    } else {
      edit_requests(app, "2027-08-31", "2027-10-24")
      late = reopen(app, "2027-09-27", 1)
      expect_close_refused(late, "That showing closed before today.")
      take_close(reopen(late, "2027-09-26", 1), ["44,100 lux-hours in all"])
    }
  })
}

test "a new close frees light for a rival or crowds it out, and can be undone" with scenarios {
  in_museum(() => {
    app = open_museum()
    press(app, down.repeat(4) + "ay", "Approved. Wrote")
    press(app, down, "1 Feb 2028 to 14 Apr 2028")
    expect has_row(app, "R-06", "too much light")
    press(app, up, "R-05 was approved")

    // R-06 doesn't fit as it is, so it isn't this close that crowds it out.
    edit_requests(app, "2027-06-25", "2027-06-18")
    press(app, "e", "a new close?")
    expect not screen(app).contains("too little")
    app.type_text("n")

    edit_requests(app, "2027-06-18", "2027-04-16")
    take_close(app, ["4,000 lux-hours in all"])
    expect has_row(app, "R-06", "fits")
    edit_requests(app, "2027-04-16", "2027-04-23")
    press(app, "e", "too little light or time for R-06")
    app.type_text("n")

    // A row that closes before it opens is a mistake in the file.
    edit_file("requests.csv", "2027-04-23", "2027-04-04")
    expect_close_refused(app, "requests.csv: line 6: it closes before it opens")

    edit_requests(app, "2027-04-04", "2027-04-16")
    press(app, "uy", "R-05 is back in the queue")
    expect read_file("museum/conditions/R-05.txt") is none
  })
}

test "a showing that has to be checked can close earlier, but gets no more light" with scenarios {
  in_museum(() => {
    app = open_museum()
    press(app, down.repeat(4) + "ay", "Approved. Wrote")
    add_row("showings.csv", "P-412,Print Room,2025-06-03,2025-07-06,50,Tue-Sun 7,0")
    edit_requests(app, "2027-06-25", "2027-06-28")
    expect has_row(app, "R-05", "approved: check!")
    expect_close_refused(app, "beyond the object's allowance")

    edit_requests(app, "2027-06-28", "2027-06-18")
    take_close(app, [])
    expect has_row(app, "R-05", "approved: check!")
    edit_requests(app, "2027-06-18", "2027-05-28")
    take_close(app, [])
    expect has_row(app, "R-05", "approved") and screen(app).contains("1,700 lux-hours left")
  })
}

test "e does nothing on a waiting or a declined request" with scenarios {
  in_museum(() => {
    app = open_museum()
    press(app, down + down, "T-305 Star Quilt")
    if each(false, true) { press(app, "xy", "Declined R-03") }
    edit_requests(app, "2027-12-19", "2027-12-12")
    before = (museum_files(), screen(app).replace("Reloaded the files.", ""))
    app.type_text("ey")
    _ = tasks.sleep(1s)
    expect museum_files() == before.0 and screen_words(app) == before.1.words().list().join(" ")
  })
}

test "e takes the close that's in the row now, with no reload first" with scenarios {
  in_museum(() => {
    app = robe_closing_on("2027-10-17")
    edit_file("requests.csv", "2027-10-17", "2027-10-24")
    take_close(app, ["It would close on 24 Oct 2027, instead of 26 Sep 2027."])
  })
}

test "e doesn't ask about another request if its own has left the queue" with scenarios {
  in_museum(() => {
    app = open_museum()
    press(app, "day", "Approved. Wrote")
    older = saved_decisions()
    press(app, down + "ay", "Approved. Wrote conditions/R-02.txt")

    // A colleague undoes R-02, deletes its row, and edits the close of R-01.
    remove_file("museum/conditions/R-02.txt")
    write_file("museum/decisions.csv", older)
    delete_rows("requests.csv", "R-02")
    edit_file("requests.csv", "2028-01-09", "2027-12-19")
    press(app, "e", "Reloaded the files.")
    expect has_row(app, "R-01", "approved: changed!") and not screen(app).contains("a new close?")
  })
}

test "a new close is refused if the row or the date has moved on since the question"
    with scenarios {
  in_museum(() => {
    robe_closing_on("2027-10-24").signal(:kill)
    app = start_command("museum", has_terminal: true)
    press(app, down + "e", "Give R-02 a new close?")
    saved = saved_decisions()
    if each(false, true) {
      edit_file("requests.csv", "2027-10-24", "2027-10-17")
      press(app, "y", "Couldn't save. That request has changed in the files.")
    } else {
      scenarios.move_clock(210 * 24h)  // from 1 March to 27 September
      press(app, "y", "Couldn't save. That showing closed before today.")
    }

    expect saved_decisions() == saved
    expect screen_words(app).contains("Decided 1 Jun 2027 to 26 Sep 2027")
  })
}
