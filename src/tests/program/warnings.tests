// The warnings that follow each reading of the files.
import server/scenarios
import /src/fixtures { down, up, usual_date }
import ./helpers {
  add_row, deny_access_to, edit_file, in_museum, open_museum, press, screen, screen_words,
}

test "commitments that overlap are pointed out, and old overlaps aren't" with scenarios {
  in_museum(() => {
    add_row("showings.csv", "W-102,Tour,2022-06-01,2022-06-02,50,8,0")
    app = open_museum()
    expect not screen(app).contains("overlap")

    // The quilt rests until 2 December.
    add_row("showings.csv", "T-305,Tour,2027-12-03,2027-12-09,50,8,1")
    press(app, "R", "In showings.csv, dates, travel or rest overlap for T-305.")
  })
}

test "a commitment that goes over the allowance is named, beside any overlap" with scenarios {
  in_museum(() => {
    expect screen(open_museum()).lines()[22].is_blank()
    add_row("showings.csv", "P-413,Print Room,2027-03-01,2027-03-11,200,9,0")
    app = open_museum()
    expect screen(app).lines()[22].is_blank()

    warning = "In showings.csv, light goes over the allowance for P-413."
    edit_file("showings.csv", "2027-03-11", "2027-03-12")
    press(app, "R", warning)

    add_row("showings.csv", "P-413,Annex,2027-03-01,2027-03-31,20,8,0")
    told = screen(open_museum())
    expect told.contains(warning) and told.contains("overlap for P-413.")

    edit_file("objects.csv", "75000", "1")
    press(app, "R", "over the allowance for W-101 and 2 other objects.")
  })
}

test "a request that has to be checked is named until it has closed" with scenarios {
  in_museum(() => {
    app = open_museum()
    press(app, down.repeat(4) + "ay", "Approved. Wrote")
    edit_file("objects.csv", "Rain,Woodblock print,Garden prints,45000", "Rain,,,20000")
    warning = "The queue says \"check!\" for R-05."
    press(app, "R", warning)
    for (today, is_named) in [(usual_date, true), ("2027-06-25", true), ("2027-06-26", false)] {
      expect screen(open_museum(today)).contains(warning) == is_named
    }
  })
}

test "no warning hides another, or stops a decision" with scenarios {
  in_museum(() => {
    app = open_museum()
    press(app, down.repeat(4) + "ay", "Approved. Wrote conditions/R-05.txt")
    press(app, up.repeat(3) + "ay", "Approved. Wrote conditions/R-02.txt")
    for id in ["T-211", "P-412", "P-412"] {
      add_row("showings.csv", "{id},Hall,2027-06-01,2027-06-30,200,8,0")
    }

    deny_access_to("calendar.txt")
    press(app, each("R", down + "xy"), "\"check!\" for R-02 and 1 other request.")
    for words in ["couldn't be written", "overlap for P-412.", "over the allowance for P-412."] {
      expect screen_words(app).contains(words) and not screen(app).contains("Couldn't")
    }
  })
}
