// Rotations, from the keys to the files.
import server/scenarios { read_file }
import /src/fixtures { down, up }
import ./helpers {
  add_row, edit_requests, has_row, in_museum, museum_files, open_museum, press, screen,
  screen_words,
}

fn book_the_second_harbor() {
  add_row("showings.csv", "W-102,Gallery 4,2028-02-01,2028-02-27,50,Tue-Sun 7,0")
}

test "a rotation is approved, is there the next time, and is undone as one" with scenarios {
  in_museum(() => {
    app = open_museum()
    press(app, down.repeat(3) + "oa", "Approve a rotation for R-04?")
    expect screen(app).contains("too little light or time for R-02")
    press(app, "y", "Approved. Wrote conditions/R-04.txt and calendar.txt.")
    expect has_row(app, "R-04", "rotation") and has_row(app, "R-02", "too much light")
    app.signal(:kill)

    again = open_museum()
    press(again, down.repeat(3) + "2", "Turn 2: T-211")
    expect has_row(again, "R-04", "rotation") and has_row(again, "R-02", "too much light")
    written = read_file("museum/conditions/R-04.txt") else ""
    expect written.contains("23,625 lux-hours") and written.contains("95,850 lux-hours")
    calendar = read_file("museum/calendar.txt") else ""
    for event in [
      "17 Apr  T-210  is back",
      "17 Apr  T-210  ends its rest",
      "29 Mar  T-211  leaves",
      "4 Jan  T-211  ends its rest",
    ] {
      expect calendar.contains(event)
    }

    press(again, "uy", "R-04 is back in the queue")
    expect read_file("museum/conditions/R-04.txt") is none and has_row(again, "R-02", "fits")
  })
}

test "declining a request holds none of the terms or turns that were tried" with scenarios {
  in_museum(() => {
    app = open_museum()
    press(app, "--=", "118 days at 55 lux")
    expect screen_words(app).contains("Adjusted 14 Sep 2027 to 9 Jan 2028, 118 days at 55 lux")
    press(app, "==", "As asked")
    expect screen_words(app).contains("As asked 14 Sep 2027 to 9 Jan 2028, 118 days at 60 lux")

    press(app, "o", "Turn 1: W-101")
    press(app, "x", "Decline R-01?")
    press(app, "y", "Declined R-01")
    expect has_row(app, "R-01", "declined")
    expect not screen(app).contains("Turn") and not screen(app).contains("W-102")
    expect not museum_files().keys().any(path => path.contains("conditions/"))
  })
}

test "a rotation is judged against the files as they are at the yes" with scenarios {
  in_museum(() => {
    app = open_museum()
    press(app, "oa", "Approve a rotation for R-01?")
    book_the_second_harbor()
    press(app, "y", "Couldn't save. That showing doesn't fit")
    expect read_file("museum/decisions.csv") is none and has_row(app, "R-01", "too much light")

    press(app, "o", "Turn 1: W-101")
    expect screen_words(app)
      .contains("2 W-103 Boats Drawn Up 30 Nov 2027 to 9 Jan 2028 41 days ✓ 6,300 left")
  })
}

test "a rotation is marked as an approval is, and can't be undone once an object has left"
    with scenarios {
  in_museum(() => {
    app = open_museum()
    press(app, "oay", "Approved. Wrote")
    edit_requests(app, "R-01,W-101", "R-01,W-102")
    expect has_row(app, "R-01", "rotation")
    edit_requests(app, "R-01,W-102", "R-01,W-103")
    expect has_row(app, "R-01", "rotation: changed!")
    edit_requests(app, "R-01,W-103", "R-01,W-101")
    edit_requests(app, "2028-01-09", "2028-01-16")
    expect has_row(app, "R-01", "rotation: changed!")

    book_the_second_harbor()
    press(app, "R", "rotation: check!")
    expect screen_words(app).contains("29 Nov 2027 77 days ✓ 1,200 left 2 W-102")
    expect screen_words(app).contains("9 Jan 2028 41 days ✗ dates clash")
    app.signal(:kill)

    late = open_museum("2027-09-10")
    press(late, "{up}u", "The object has already left")
    expect screen_words(late).contains("77 days ✓ 1,200 left")
    late.signal(:kill)
    press(open_museum("2027-09-09"), "{up}uy", "R-01 is back in the queue")
  })
}
