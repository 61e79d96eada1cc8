// Requests that are edited after their decision.
import server/scenarios { HostProcess, read_file, write_file }
import /src/fixtures { down }
import ./helpers {
  edit_requests, has_row, in_museum, open_museum, press, reopen, saved_decisions, screen,
  screen_words,
}

fn ask_for_more_of_the_robe(app: HostProcess) {
  edit_requests(app, "2027-06-01,2027-09-26,50,", "2027-06-01,2027-12-19,100,")
}

test "an approval whose request has changed is marked until it's undone" with scenarios {
  in_museum(() => {
    app = open_museum()
    press(app, down + "ay", "Approved. Wrote")
    before = (read_file("museum/conditions/R-02.txt"), saved_decisions())
    ask_for_more_of_the_robe(app)
    expect has_row(app, "R-02", "approved: changed!")
    app.signal(:kill)

    again = open_museum()
    press(again, down, "needs an undo or a new id to be judged")
    expect has_row(again, "R-02", "approved: changed!")
    expect screen_words(again).contains("Decided 1 Jun 2027 to 26 Sep 2027, 118 days at 50 lux")
    expect screen_words(again).contains("Now asks 1 Jun 2027 to 19 Dec 2027, 202 days at 100 lux")
    expect (read_file("museum/conditions/R-02.txt"), saved_decisions()) == before

    press(again, "uy", "R-02 is back in the queue")
    expect has_row(again, "R-02", "too much light")
  })
}

test "a request may ask for what it first did, or for what it was given" with scenarios {
  in_museum(() => {
    app = open_museum()
    press(app, "say", "Approved. Wrote")
    expect has_row(app, "R-01", "approved")
    edit_requests(app, "2028-01-09", "2027-12-01")
    expect has_row(app, "R-01", "approved")
    edit_requests(app, "2027-12-01", "2027-11-15")
    expect has_row(app, "R-01", "approved: changed!")
    edit_requests(app, "2027-11-15", "2028-01-09")
    expect has_row(app, "R-01", "approved")
  })
}

test "a declined request is marked for a new venue, and not for its hours' spelling"
    with scenarios {
  in_museum(() => {
    app = open_museum()
    press(app, down + down + "xy", "Declined R-03")
    edit_requests(app, "County Historical Society", "Town Hall")
    expect has_row(app, "R-03", "declined: changed!")
    edit_requests(app, "Town Hall", "County Historical Society")
    edit_requests(app, "Thu-Sun 5", "Thu-Fri 5; Sat-Sun 5")
    expect has_row(app, "R-03", "declined")
  })
}

test "decisions in the older form are never marked, even after another is saved" with scenarios {
  in_museum(() => {
    write_file(
      "museum/decisions.csv",
      "\u{feff}request,outcome,decided_on,object,venue,opens,closes,lux,hours,travel_days\r\n"
        + "R-02,approved,2027-01-07,T-211,Museum of Dress,2027-06-01,2027-09-26,50,Tue-Sun 7,3\r\n"
        + "R-03,declined,2027-01-07,T-305,Town Hall,2027-10-02,2027-12-19,50,Thu-Sun 5,2\r\n",
    )
    app = open_museum()
    ask_for_more_of_the_robe(app)
    expect has_row(app, "R-02", "approved") and has_row(app, "R-03", "declined")

    press(app, "xy", "Declined R-01")
    edit_requests(app, "2027-12-19,100,", "2027-12-19,90,")
    expect has_row(app, "R-02", "approved") and has_row(app, "R-03", "declined")
  })
}

test "a changed request's note advises an undo only until the object leaves" with scenarios {
  in_museum(() => {
    app = open_museum()
    press(app, "day", "Approved. Wrote")
    edit_requests(app, "2028-01-09", "2028-01-16")
    (today, advice) =
      each(("2027-09-09", "needs an undo or a new id"), ("2027-09-10", "needs a new id"))
    expect screen(reopen(app, today, 0)).contains(advice)
  })
}
