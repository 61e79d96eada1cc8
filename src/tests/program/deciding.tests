// Offers, approvals and undos, from the keys to the files.
import tasks
import server/scenarios { read_file, remove_file, start_command, write_file }
import /src/fixtures { down, up }
import ./helpers {
  add_row, approved_requests, delete_rows, edit_requests, has_row, in_museum, museum_files,
  open_museum, press, screen, screen_words,
}

test "an approval is written out, is there the next time, and can be undone" with scenarios {
  in_museum(() => {
    app = open_museum()
    press(app, "day", "Approved. Wrote conditions/R-01.txt and calendar.txt.")
    expect read_file("museum/conditions/R-01.txt")?.contains("At most 40 lux") == true
    expect read_file("museum/calendar.txt")?.contains("40 lux, R-01 approved") == true
    app.signal(:kill)

    again = open_museum()
    press(again, up, "R-01 was approved")
    press(again, "uy", "R-01 is back in the queue")
    expect read_file("museum/conditions/R-01.txt") is none
    press(again, "xy", "Declined R-01")
  })
}

test "a weekend is offered a later weekend, or nothing" with scenarios {
  in_museum(() => {
    add_row("requests.csv", "G-2,W-101,Open weekend,2027-09-18,2027-09-19,3000,Sat-Sun 6,0")
    app = open_museum()
    press(app, down.repeat(6) + "l", "▶   l")
    expect screen_words(app).contains("Earliest 22 Apr 2028 22 Apr 2028 to 23 Apr 2028, 2 days")

    edit_requests(app, ",3000,", ",7000,")
    expect screen_words(app).contains("Earliest none fits")
  })
}

test "a long showing's earliest start keeps all of its open days" with scenarios {
  in_museum(() => {
    app = open_museum()
    expect screen_words(app).contains("Earliest 9 Jul 2030 9 Jul 2030 to 3 Nov 2030")
    press(app, down + down, "T-305 Star Quilt")
    expect screen_words(app).contains("Earliest 9 Dec 2027")

    edit_requests(app, "Thu-Sun 5", "5")
    expect screen_words(app).contains("Earliest 5 Dec 2027")
  })
}

test "a request fits up to the day that it would leave, and is then only offered later"
    with scenarios {
  in_museum(() => {
    expect has_row(open_museum("2027-05-29"), "R-02", "fits")

    app = open_museum("2027-05-30")
    press(app, down, "It would have had to leave on 29 May 2027")
    expect has_row(app, "R-02", "date has passed")
    expect screen_words(app).contains("Longest none fits d Brightest none fits")
    expect screen_words(app).contains("Earliest 8 Jun 2027 8 Jun 2027 to 3 Oct 2027")
  })
}

test "a showing of one day can use all of a new object's light" with scenarios {
  in_museum(() => {
    add_row("objects.csv", "N-1,New print,,,400,1,1")
    add_row("requests.csv", "R-07,N-1,Hall,2027-03-01,2027-03-01,50,8,0")
    app = open_museum()
    press(app, down.repeat(6), "✓ 0 lux-hours left")
    expect has_row(app, "R-07", "fits")
    press(app, "h", "400 lux-hours in any year, and 1 day of rest")
    expect screen(app).contains("It has no other showings.")
  })
}

test "of two curators who approve rival requests at once, one is refused" with scenarios {
  in_museum(() => {
    // The print has the light for R-05 or R-06, but not both.
    apps = [open_museum(), open_museum()]
    press(apps[0], down.repeat(4) + "a", "Approve R-05?")
    press(apps[1], down.repeat(5) + "a", "Approve R-06?")
    simulate(only: [], () => {
      for app in apps { app.type_text("y") }
      _ = tasks.sleep(1m)
    })

    expect apps.count(app => screen(app).contains("Approved. Wrote")) == 1
    expect apps.count(app => screen(app).contains("doesn't fit with what the files hold now")) == 1
    expect approved_requests().size == 1

    // The one who was refused now sees the light that the other has spent.
    expect apps.count(app => screen(app).contains("lux-hours over the allowance")) == 1
  })
}

// With no --today, the date is the simulated clock's, which starts on 1 March 2027.
test "a program that was left open goes by the date that it is now" with scenarios {
  in_museum(() => {
    app = start_command("museum", has_terminal: true)
    press(app, "", "Today is 1 Mar 2027")
    press(app, down + "ay", "Approved. Wrote")
    press(app, "u", "Put R-02 back in the queue?")

    // The robe leaves on 29 May.
    scenarios.move_clock(90 * 24h)
    press(app, "y", "The object has already left")
    expect screen(app).contains("Today is 30 May 2027") and approved_requests() == ["R-02"]

    // Now that it knows the date, it doesn't even ask.
    press(app, "R", "Reloaded the files.")
    press(app, "u", "The object has already left")
    expect not screen(app).contains("back in the queue?")
    expect screen(app).contains("✓ Free for travel")
  })
}

test "an approval whose request was deleted is still checked, and can be undone" with scenarios {
  in_museum(() => {
    app = open_museum()
    press(app, down + "ay", "Approved. Wrote")
    delete_rows("requests.csv", "R-02")
    add_row("showings.csv", "T-211,Hall,2027-07-01,2028-07-01,50,8,0")
    press(app, "R", "Its request is no longer in requests.csv")
    expect screen(app).contains("approved: check!")
    expect screen(app).contains("68,200 lux-hours over") and screen(app).contains("for Hall")

    press(app, "u", "Undo R-02?")
    press(app, "y", "R-02 is undone, and has left the queue.")
    expect approved_requests() == [] and read_file("museum/conditions/R-02.txt") is none
    expect not screen(app).contains("Museum of Dress")
  })
}

test "notes under a waiting request's name are kept, and stop only its approval" with scenarios {
  in_museum(() => {
    write_file("museum/conditions/R-03.txt", "My notes")
    app = open_museum()
    for (keys, told) in [
      ("R", "Reloaded the files."),
      (down + "ay", "Approved. Wrote conditions/R-02.txt"),
      (down + "xy", "Declined R-03"),
      ("uy", "R-03 is back in the queue"),
    ] {
      press(app, keys, told)
      expect read_file("museum/conditions/R-03.txt") == "My notes"
    }

    before = museum_files()
    press(app, "lay", "Couldn't save. The conditions would replace conditions/R-03.txt")
    expect museum_files() == before

    remove_file("museum/conditions/R-03.txt")
    press(app, "lay", "Approved. Wrote conditions/R-03.txt")
    expect approved_requests() == ["R-02", "R-03"]
  })
}
