// These tests run the real main on a simulated machine.
import csv
import tasks
import extra/tui
import server/scenarios {
  CommandResult, HostProcess, becomes_true, read_file, remove_file, run_command, start_command,
  write_file,
}
import ./fixtures { down, up, usual_date }

const objects: [u8] = embed "../example/objects.csv"
const showings: [u8] = embed "../example/showings.csv"
const requests: [u8] = embed "../example/requests.csv"

fn in_museum(scene: fn()) {
  files = [
    ("museum/objects.csv", objects),
    ("museum/showings.csv", showings),
    ("museum/requests.csv", requests),
  ]
  scenarios.run(main, autostart: false, files: files, scene)
}

fn screen(app: HostProcess) -> Text {
  var pane = tui.Pane.new(80, 24, 0)
  _ = pane.push(app.terminal_output().bytes)
  pane.frame(0).text()
}

// Types the keys, and waits for the screen to show the text.
fn press(app: HostProcess, keys: Str, expected: Str) {
  app.type_text(keys)
  expect becomes_true(5s, () => screen(app).contains(expected))
}

fn open_museum(today: Str = usual_date) -> HostProcess {
  app = start_command("museum --today {today}", has_terminal: true)
  press(app, "", "Harbor at Dawn")
  app
}

test "q quits, and Ctrl-C isn't a success" with scenarios {
  in_museum(() => {
    (key, code) = each(("q", 0), ("\x03", 130))
    app = open_museum()
    app.type_text(key)
    expect app.wait_for_exit(1s) == code
  })
}

test "it says why it can't start" with scenarios {
  in_museum(() => {
    expect run_command("museum").stderr.contains("can't use the terminal")
    expect run_command("attic")
      == CommandResult { exit_code: 1, stderr: "lightleft: \"attic/\": no such file or folder\n" }

    write_file("museum/objects.csv", "id\n")
    expect refused_start() == "lightleft: objects.csv: line 1: no column is named title\n"
  })
}

test "an approval is written out, is there the next time, and can be undone" with scenarios {
  in_museum(() => {
    app = open_museum()
    press(app, "day", "Approved. Wrote conditions/R-01.txt and calendar.txt.")
    expect read_file("museum/conditions/R-01.txt")?.contains("At most 40 lux") == true
    expect read_file("museum/calendar.txt")?.contains("40 lux, R-01 approved") == true
    app.signal(:kill)

    again = open_museum()
    press(again, up, "R-01 was approved")
    press(again, "uy", "R-01 is back in the queue")
    expect read_file("museum/conditions/R-01.txt") is none
    press(again, "xy", "Declined R-01")
  })
}

fn approved_requests() -> List<Text> {
  rows = csv.rows(read_file("museum/decisions.csv") else "", ',')
  rows.filter(row => row[1] == "approved").map(row => row[0])
}

test "of two curators who approve rival requests at once, one is refused" with scenarios {
  in_museum(() => {
    // The print has the light for R-05 or R-06, but not both.
    apps = [open_museum(), open_museum()]
    press(apps[0], down.repeat(4) + "a", "Approve R-05?")
    press(apps[1], down.repeat(5) + "a", "Approve R-06?")
    simulate(only: [], () => {
      for app in apps { app.type_text("y") }
      _ = tasks.sleep(1m)
    })

    expect apps.count(app => screen(app).contains("Approved. Wrote")) == 1
    expect apps.count(app => screen(app).contains("doesn't fit with what the files hold now")) == 1
    expect approved_requests().size == 1

    // The one who was refused now sees the light that the other has spent.
    expect apps.count(app => screen(app).contains("lux-hours over the allowance")) == 1
  })
}

test "whatever fails, an approval that was reported is kept with its documents" with scenarios {
  in_museum(() => {
    app = open_museum()
    press(app, "day", "Approved. Wrote")
    press(app, down + "a", "Approve R-02?")
    simulate(() => {
      app.type_text("y")
      _ = tasks.sleep(1m)
    })

    // A program that was stopped has cleared its screen, so its earlier output is searched too.
    was_reported =
      [screen(app), app.terminal_output()].any(text => text.contains("R-02 was approved"))
    app.signal(:kill)
    _ = open_museum()
    is_kept = approved_requests().has("R-02")
    expect approved_requests().has("R-01") and (is_kept or not was_reported)
    expect (read_file("museum/conditions/R-02.txt") is not none) == is_kept
    expect read_file("museum/calendar.txt")?.contains("R-02") == is_kept
  })
}

// With no --today, the date is the simulated clock's, which starts on 1 March 2027.
test "a program that was left open goes by the date that it is now" with scenarios {
  in_museum(() => {
    app = start_command("museum", has_terminal: true)
    press(app, "", "Today is 1 Mar 2027")
    press(app, down + "ay", "Approved. Wrote")
    press(app, "u", "Put R-02 back in the queue?")

    // The robe leaves on 29 May.
    scenarios.move_clock(90 * 24h)
    press(app, "y", "The object has already left")
    expect screen(app).contains("Today is 30 May 2027") and approved_requests() == ["R-02"]

    // Now that it knows the date, it doesn't even ask.
    press(app, "R", "Reloaded the files.")
    press(app, "u", "The object has already left")
    expect not screen(app).contains("back in the queue?")
    expect screen(app).contains("✓ Free for travel")
  })
}

test "the curator is told if a document couldn't be written" with scenarios {
  in_museum(() => {
    app = open_museum()
    deny_access_to("calendar.txt")
    press(app, "day", "Decisions are saved, but the conditions or the calendar")
    expect not screen(app).contains("Wrote") and approved_requests() == ["R-01"]
  })
}

test "an undo that fails on a full disk says that the conditions are missing" with scenarios {
  in_museum(() => {
    app = open_museum()
    press(app, "day", "Approved. Wrote")
    scenarios.main_host().edit_disk(disk => disk.max_file_size = 0)
    press(app, "uy", "Couldn't save.")
    expect approved_requests() == ["R-01"] and read_file("museum/conditions/R-01.txt") is none
    expect screen(app).contains("the conditions or the calendar couldn't be written")
  })
}

test "wherever the disk gives out, the curator is told of all that's left undone" with scenarios {
  set_time_limit(120s)
  in_museum(() => {
    app = open_museum()
    is_undo = each(false, true)
    if is_undo { press(app, "day", "Approved. Wrote") }
    if each(false, true) {
      size = each(0, 400, 1000)  // Room for no file, for the decisions, and for the conditions.
      scenarios.main_host().edit_disk(disk => disk.max_file_size = size)
    } else {
      syncs = each(0..8)
      scenarios.main_host().edit_disk(disk => disk.syncs_before_failure = syncs)
    }

    app.type_text(if is_undo { "uy" } else { "day" })
    _ = tasks.sleep(1m)
    told = screen_words(app)
    is_held = approved_requests() == ["R-01"]
    expect is_held != is_undo or told.contains("Couldn't save.")

    are_current = (read_file("museum/conditions/R-01.txt") is not none) == is_held
      and read_file("museum/calendar.txt")?.contains("R-01") == is_held
    expect are_current or told.contains("the conditions or the calendar")
  })
}

test "R reloads the files, and a mistake in them leaves the queue as it was" with scenarios {
  in_museum(() => {
    app = open_museum()
    press(app, "day", "Approved. Wrote")
    add_row("showings.csv", "W-101,Tour,2026-01-01,2026-01-31,50,8,0")
    press(app, "R", "approved: check!")

    edit_file("showings.csv", "W-101,Tour", "W-999,Tour")
    press(app, "R", "Couldn't reload. showings.csv: line 17: W-999 isn't in objects.csv")
    press(app, down + "ay", "Couldn't save. showings.csv: line 17")
  })
}

test "an approval whose request was deleted is still checked, and can be undone" with scenarios {
  in_museum(() => {
    app = open_museum()
    press(app, down + "ay", "Approved. Wrote")
    delete_rows("requests.csv", "R-02")
    add_row("showings.csv", "T-211,Hall,2027-07-01,2028-07-01,50,8,0")
    press(app, "R", "Its request is no longer in requests.csv")
    expect screen(app).contains("approved: check!")
    expect screen(app).contains("68,200 lux-hours over") and screen(app).contains("for Hall")

    press(app, "u", "Undo R-02?")
    press(app, "y", "R-02 is undone, and has left the queue.")
    expect approved_requests() == [] and read_file("museum/conditions/R-02.txt") is none
    expect not screen(app).contains("Museum of Dress")
  })
}

test "commitments that overlap are pointed out, and old overlaps aren't" with scenarios {
  in_museum(() => {
    add_row("showings.csv", "W-102,Tour,2022-06-01,2022-06-02,50,8,0")
    app = open_museum()
    expect not screen(app).contains("overlap")

    // The quilt rests until 2 December.
    add_row("showings.csv", "T-305,Tour,2027-12-03,2027-12-09,50,8,1")
    press(app, "R", "In showings.csv, dates, travel or rest overlap for T-305.")
  })
}

// The words on the screen, as one line.
fn screen_words(app: HostProcess) -> Text { screen(app).words().list().join(" ") }

fn has_row(app: HostProcess, id: Str, standing: Str) -> Bool {
  screen(app)
    .lines()
    .any(
      line => line.starts_with(" {id} ")
        and line.replace("┃", "").trim_end().ends_with(" {standing}")
    )
}

fn museum_files() -> Map<Text, List<u8>> {
  scenarios.main_host().edit_disk(disk => copy disk.files)
}

fn saved_decisions() -> Text {
  read_file("museum/decisions.csv") else panic("none are saved")
}

test "it won't start while an approval is lost, and does once it's restored" with scenarios {
  in_museum(() => {
    app = open_museum()
    press(app, down.repeat(4) + "ay", "Approved. Wrote conditions/R-05.txt")
    app.type_text("q")
    expect app.wait_for_exit(1s) == 0
    saved = saved_decisions()
    remove_file("museum/decisions.csv")

    expect refused_start()
      == "lightleft: decisions.csv has no approval or offer for R-05, whose conditions are in conditions/. Restore decisions.csv, or delete those conditions to give the showings up.\n"

    write_file("museum/decisions.csv", saved)
    again = open_museum()
    press(again, down.repeat(5), "1 Feb 2028 to 14 Apr 2028")
    expect has_row(again, "R-05", "approved") and has_row(again, "R-06", "too much light")
  })
}

test "an older decisions.csv stops everything until the lost showing is given up" with scenarios {
  in_museum(() => {
    app = open_museum()
    press(app, down + "ay", "Approved. Wrote conditions/R-02.txt")
    older = saved_decisions()
    press(app, down.repeat(3) + "ay", "Approved. Wrote conditions/R-05.txt")
    write_file("museum/decisions.csv", older)

    before = museum_files()
    for (keys, lead) in [("{up}{up}xy", "Couldn't save."), ("R", "Couldn't reload.")] {
      press(app, keys, lead)
      expect screen_words(app).contains(
        "{lead} decisions.csv has no approval or offer for R-05, whose conditions are in conditions/. Restore decisions.csv, or delete those conditions to give the showings up."
      )
      expect museum_files() == before
    }

    remove_file("museum/conditions/R-05.txt")
    press(app, "R", "Reloaded the files.")
    expect has_row(app, "R-02", "approved")
    press(app, down + down, "5 Apr 2027 to 25 Jun 2027")
    expect has_row(app, "R-05", "fits")
  })
}

// Replaces some text in requests.csv, and reloads.
fn edit_requests(app: HostProcess, from: Str, to: Str) {
  edit_file("requests.csv", from, to)
  app.type_text("R")
  _ = tasks.sleep(1s)
  expect screen(app).contains("Reloaded the files.")
}

fn ask_for_more_of_the_robe(app: HostProcess) {
  edit_requests(app, "2027-06-01,2027-09-26,50,", "2027-06-01,2027-12-19,100,")
}

test "an approval whose request has changed is marked until it's undone" with scenarios {
  in_museum(() => {
    app = open_museum()
    press(app, down + "ay", "Approved. Wrote")
    before = (read_file("museum/conditions/R-02.txt"), saved_decisions())
    ask_for_more_of_the_robe(app)
    expect has_row(app, "R-02", "approved: changed!")
    app.signal(:kill)

    again = open_museum()
    press(again, down, "needs an undo or a new id to be judged")
    expect has_row(again, "R-02", "approved: changed!")
    expect screen_words(again).contains("Decided 1 Jun 2027 to 26 Sep 2027, 118 days at 50 lux")
    expect screen_words(again).contains("Now asks 1 Jun 2027 to 19 Dec 2027, 202 days at 100 lux")
    expect (read_file("museum/conditions/R-02.txt"), saved_decisions()) == before

    press(again, "uy", "R-02 is back in the queue")
    expect has_row(again, "R-02", "too much light")
  })
}

test "a request may ask for what it first did, or for what it was given" with scenarios {
  in_museum(() => {
    app = open_museum()
    press(app, "say", "Approved. Wrote")
    expect has_row(app, "R-01", "approved")
    edit_requests(app, "2028-01-09", "2027-12-01")
    expect has_row(app, "R-01", "approved")
    edit_requests(app, "2027-12-01", "2027-11-15")
    expect has_row(app, "R-01", "approved: changed!")
    edit_requests(app, "2027-11-15", "2028-01-09")
    expect has_row(app, "R-01", "approved")
  })
}

test "a declined request is marked for a new venue, and not for its hours' spelling"
    with scenarios {
  in_museum(() => {
    app = open_museum()
    press(app, down + down + "xy", "Declined R-03")
    edit_requests(app, "County Historical Society", "Town Hall")
    expect has_row(app, "R-03", "declined: changed!")
    edit_requests(app, "Town Hall", "County Historical Society")
    edit_requests(app, "Thu-Sun 5", "Thu-Fri 5; Sat-Sun 5")
    expect has_row(app, "R-03", "declined")
  })
}

test "decisions in the older form are never marked, even after another is saved" with scenarios {
  in_museum(() => {
    write_file(
      "museum/decisions.csv",
      "\u{feff}request,outcome,decided_on,object,venue,opens,closes,lux,hours,travel_days\r\n"
        + "R-02,approved,2027-01-07,T-211,Museum of Dress,2027-06-01,2027-09-26,50,Tue-Sun 7,3\r\n"
        + "R-03,declined,2027-01-07,T-305,Town Hall,2027-10-02,2027-12-19,50,Thu-Sun 5,2\r\n",
    )
    app = open_museum()
    ask_for_more_of_the_robe(app)
    expect has_row(app, "R-02", "approved") and has_row(app, "R-03", "declined")

    press(app, "xy", "Declined R-01")
    edit_requests(app, "2027-12-19,100,", "2027-12-19,90,")
    expect has_row(app, "R-02", "approved") and has_row(app, "R-03", "declined")
  })
}

test "a weekend is offered a later weekend, or nothing" with scenarios {
  in_museum(() => {
    add_row("requests.csv", "G-2,W-101,Open weekend,2027-09-18,2027-09-19,3000,Sat-Sun 6,0")
    app = open_museum()
    press(app, down.repeat(6) + "l", "▶   l")
    expect screen_words(app).contains("Earliest 22 Apr 2028 22 Apr 2028 to 23 Apr 2028, 2 days")

    edit_requests(app, ",3000,", ",7000,")
    expect screen_words(app).contains("Earliest none fits")
  })
}

test "a long showing's earliest start keeps all of its open days" with scenarios {
  in_museum(() => {
    app = open_museum()
    expect screen_words(app).contains("Earliest 9 Jul 2030 9 Jul 2030 to 3 Nov 2030")
    press(app, down + down, "T-305 Star Quilt")
    expect screen_words(app).contains("Earliest 9 Dec 2027")

    edit_requests(app, "Thu-Sun 5", "5")
    expect screen_words(app).contains("Earliest 5 Dec 2027")
  })
}

test "a rotation is approved, is there the next time, and is undone as one" with scenarios {
  in_museum(() => {
    app = open_museum()
    press(app, down.repeat(3) + "oa", "Approve a rotation for R-04?")
    expect screen(app).contains("too little light or time for R-02")
    press(app, "y", "Approved. Wrote conditions/R-04.txt and calendar.txt.")
    expect has_row(app, "R-04", "rotation") and has_row(app, "R-02", "too much light")
    app.signal(:kill)

    again = open_museum()
    press(again, down.repeat(3) + "2", "Turn 2: T-211")
    expect has_row(again, "R-04", "rotation") and has_row(again, "R-02", "too much light")
    written = read_file("museum/conditions/R-04.txt") else ""
    expect written.contains("23,625 lux-hours") and written.contains("95,850 lux-hours")
    calendar = read_file("museum/calendar.txt") else ""
    for event in [
      "17 Apr  T-210  is back",
      "17 Apr  T-210  ends its rest",
      "29 Mar  T-211  leaves",
      "4 Jan  T-211  ends its rest",
    ] {
      expect calendar.contains(event)
    }

    press(again, "uy", "R-04 is back in the queue")
    expect read_file("museum/conditions/R-04.txt") is none and has_row(again, "R-02", "fits")
  })
}

fn book_the_second_harbor() {
  add_row("showings.csv", "W-102,Gallery 4,2028-02-01,2028-02-27,50,Tue-Sun 7,0")
}

test "a rotation is judged against the files as they are at the yes" with scenarios {
  in_museum(() => {
    app = open_museum()
    press(app, "oa", "Approve a rotation for R-01?")
    book_the_second_harbor()
    press(app, "y", "Couldn't save. That showing doesn't fit")
    expect read_file("museum/decisions.csv") is none and has_row(app, "R-01", "too much light")

    press(app, "o", "Turn 1: W-101")
    expect screen_words(app)
      .contains("2 W-103 Boats Drawn Up 30 Nov 2027 to 9 Jan 2028 41 days ✓ 6,300 left")
  })
}

test "a rotation is marked as an approval is, and can't be undone once an object has left"
    with scenarios {
  in_museum(() => {
    app = open_museum()
    press(app, "oay", "Approved. Wrote")
    edit_requests(app, "R-01,W-101", "R-01,W-102")
    expect has_row(app, "R-01", "rotation")
    edit_requests(app, "R-01,W-102", "R-01,W-103")
    expect has_row(app, "R-01", "rotation: changed!")
    edit_requests(app, "R-01,W-103", "R-01,W-101")
    edit_requests(app, "2028-01-09", "2028-01-16")
    expect has_row(app, "R-01", "rotation: changed!")

    book_the_second_harbor()
    press(app, "R", "rotation: check!")
    expect screen_words(app).contains("29 Nov 2027 77 days ✓ 1,200 left 2 W-102")
    expect screen_words(app).contains("9 Jan 2028 41 days ✗ dates clash")
    app.signal(:kill)

    late = open_museum("2027-09-10")
    press(late, "{up}u", "The object has already left")
    expect screen_words(late).contains("77 days ✓ 1,200 left")
    late.signal(:kill)
    press(open_museum("2027-09-09"), "{up}uy", "R-01 is back in the queue")
  })
}

test "it won't start with part of a rotation" with scenarios {
  in_museum(() => {
    add_row("requests.csv", "G-3,W-101,Harbor year,2027-09-14,2028-09-10,60,Tue-Sun 7,2")
    app = open_museum()
    press(app, down.repeat(6) + "oay", "Approved. Wrote conditions/G-3.txt")
    app.type_text("q")
    expect app.wait_for_exit(1s) == 0

    var rows = saved_decisions().lines().map(line => "{line}\n")
    _ = rows.remove(each(1, 2, 3))
    write_file("museum/decisions.csv", rows.join(""))
    expect refused_start()
      == "lightleft: decisions.csv: line 2: G-3's rotation has only 2 of its 3 turns\n"
  })
}

// Closes the program, and opens it on another day at the request in this row.
fn reopen(app: HostProcess, today: Str, row: Int) -> HostProcess {
  app.signal(:kill)
  again = open_museum(today)
  press(again, up.repeat(6) + down.repeat(row), "R-0{row + 1} was")
  again
}

fn take_close(app: HostProcess, question: [Str]) {
  press(app, "e", "a new close?")
  for words in question { expect screen(app).contains(words) }
  press(app, "y", "Changed the close. Wrote")
}

fn expect_close_refused(app: HostProcess, reason: Str) {
  before = museum_files()
  press(app, "e", reason)
  app.type_text("y")
  _ = tasks.sleep(1s)
  expect museum_files() == before
}

// Approves R-02, and edits its close.
fn robe_closing_on(closes: Str) -> HostProcess {
  app = open_museum()
  press(app, down + "ay", "Approved. Wrote")
  edit_requests(app, "2027-09-26", closes)
  app
}

test "a showing that has opened is kept up longer, and still can't be undone" with scenarios {
  in_museum(() => {
    app = reopen(robe_closing_on("2027-10-24"), "2027-09-01", 1)
    before = museum_files()
    press(app, "e", "It would close on 24 Oct 2027, instead of 26 Sep 2027.")
    press(app, "n", "press e to take its new close")
    expect museum_files() == before

    take_close(app, ["44,100 lux-hours in all"])
    expect has_row(app, "R-02", "approved")
    again = reopen(app, "2027-09-01", 1)
    expect has_row(again, "R-02", "approved") and screen(again).contains("70,200 lux-hours left")
    written = read_file("museum/conditions/R-02.txt") else ""
    for words in [
      "approved on 1 Sep 2027",
      "25 Oct 2027 to 27 Oct 2027",
      "28 Oct 2027 to 24 Feb 2028",
    ] {
      expect written.contains(words)
    }

    expect read_file("museum/calendar.txt")?.contains("24 Oct  T-211  closes") == true
    press(again, "u", "The object has already left")
  })
}

test "the old close and the new one may be today, and no earlier" with scenarios {
  in_museum(() => {
    app = reopen(robe_closing_on("2027-08-31"), "2027-09-01", 1)
    if each(false, true) {
      expect_close_refused(app, "The new close is before today.")
      edit_requests(app, "2027-08-31", "2027-09-01")
      take_close(app, ["28,000 lux-hours in all"])
    } else {
      edit_requests(app, "2027-08-31", "2027-10-24")
      late = reopen(app, "2027-09-27", 1)
      expect_close_refused(late, "That showing closed before today.")
      take_close(reopen(late, "2027-09-26", 1), ["44,100 lux-hours in all"])
    }
  })
}

test "a new close frees light for a rival or crowds it out, and can be undone" with scenarios {
  in_museum(() => {
    app = open_museum()
    press(app, down.repeat(4) + "ay", "Approved. Wrote")
    press(app, down, "1 Feb 2028 to 14 Apr 2028")
    expect has_row(app, "R-06", "too much light")
    press(app, up, "R-05 was approved")

    // R-06 doesn't fit as it is, so it isn't this close that crowds it out.
    edit_requests(app, "2027-06-25", "2027-06-18")
    press(app, "e", "a new close?")
    expect not screen(app).contains("too little")
    app.type_text("n")

    edit_requests(app, "2027-06-18", "2027-04-16")
    take_close(app, ["4,000 lux-hours in all"])
    expect has_row(app, "R-06", "fits")
    edit_requests(app, "2027-04-16", "2027-04-23")
    press(app, "e", "too little light or time for R-06")
    app.type_text("n")

    // A row that closes before it opens is a mistake in the file.
    edit_file("requests.csv", "2027-04-23", "2027-04-04")
    expect_close_refused(app, "requests.csv: line 6: it closes before it opens")

    edit_requests(app, "2027-04-04", "2027-04-16")
    press(app, "uy", "R-05 is back in the queue")
    expect read_file("museum/conditions/R-05.txt") is none
  })
}

test "a dimmer showing keeps its brightness, if the row has that or the one it asked for"
    with scenarios {
  in_museum(() => {
    app = open_museum()
    press(app, "day", "Approved. Wrote")
    lux = each(60, 40, 45)
    edit_requests(app, "2028-01-09,60", "2027-12-19,{lux}")
    if lux == 45 {
      expect_close_refused(app, "other terms are neither")
      expect has_row(app, "R-01", "approved: changed!")
    } else {
      take_close(app, ["25,200 lux-hours in all"])
      expect has_row(app, "R-01", "approved") and screen(app).contains("97 days at 40 lux")
    }
  })
}

test "an offer takes a new close, once" with scenarios {
  in_museum(() => {
    app = open_museum()
    press(app, "r\ray", "Offered. Wrote")
    edit_requests(app, "2028-01-09", "2028-01-23")
    take_close(app, ["W-102 Harbor in Fog", "51,300 lux-hours in all"])
    expect has_row(app, "R-01", "offered W-102")
    expect_close_refused(app, "close is the one that's held")
  })
}

test "a rotation's last turn takes the new close, if it keeps seven days" with scenarios {
  in_museum(() => {
    app = open_museum()
    press(app, down.repeat(3) + "oay", "Approved. Wrote")
    edit_requests(app, "2028-08-27", "2028-09-10")
    take_close(app, ["T-211 Summer Robe", "105,300 lux-hours in all"])
    expect has_row(app, "R-04", "rotation")
    expect screen_words(app).contains("Kimono 4 Mar 2028 to 7 Apr 2028 35 days ✓ 675 left")
    expect screen_words(app).contains("Robe 8 Apr 2028 to 10 Sep 2028 156 days ✓ 9,000 left")

    edit_requests(app, "2028-09-10", "2028-04-13")
    expect_close_refused(app, "under seven days")
    edit_requests(app, "2028-04-13", "2028-04-14")
    take_close(app, ["4,725 lux-hours in all"])
  })
}

test "a new close is refused if the row or the date has moved on since the question"
    with scenarios {
  in_museum(() => {
    robe_closing_on("2027-10-24").signal(:kill)
    app = start_command("museum", has_terminal: true)
    press(app, down + "e", "Give R-02 a new close?")
    saved = saved_decisions()
    if each(false, true) {
      edit_file("requests.csv", "2027-10-24", "2027-10-17")
      press(app, "y", "Couldn't save. That request has changed in the files.")
    } else {
      scenarios.move_clock(210 * 24h)  // from 1 March to 27 September
      press(app, "y", "Couldn't save. That showing closed before today.")
    }

    expect saved_decisions() == saved
    expect screen_words(app).contains("Decided 1 Jun 2027 to 26 Sep 2027")
  })
}

test "e does nothing on a waiting or a declined request" with scenarios {
  in_museum(() => {
    app = open_museum()
    press(app, down + down, "T-305 Star Quilt")
    if each(false, true) { press(app, "xy", "Declined R-03") }
    edit_requests(app, "2027-12-19", "2027-12-12")
    before = (museum_files(), screen(app).replace("Reloaded the files.", ""))
    app.type_text("ey")
    _ = tasks.sleep(1s)
    expect museum_files() == before.0 and screen_words(app) == before.1.words().list().join(" ")
  })
}

test "a showing that has to be checked can close earlier, but gets no more light" with scenarios {
  in_museum(() => {
    app = open_museum()
    press(app, down.repeat(4) + "ay", "Approved. Wrote")
    add_row("showings.csv", "P-412,Print Room,2025-06-03,2025-07-06,50,Tue-Sun 7,0")
    edit_requests(app, "2027-06-25", "2027-06-28")
    expect has_row(app, "R-05", "approved: check!")
    expect_close_refused(app, "beyond the object's allowance")

    edit_requests(app, "2027-06-28", "2027-06-18")
    take_close(app, [])
    expect has_row(app, "R-05", "approved: check!")
    edit_requests(app, "2027-06-18", "2027-05-28")
    take_close(app, [])
    expect has_row(app, "R-05", "approved") and screen(app).contains("1,700 lux-hours left")
  })
}

test "e takes the close that's in the row now, with no reload first" with scenarios {
  in_museum(() => {
    app = robe_closing_on("2027-10-17")
    edit_file("requests.csv", "2027-10-17", "2027-10-24")
    take_close(app, ["It would close on 24 Oct 2027, instead of 26 Sep 2027."])
  })
}

test "e doesn't ask about another request if its own has left the queue" with scenarios {
  in_museum(() => {
    app = open_museum()
    press(app, "day", "Approved. Wrote")
    older = saved_decisions()
    press(app, down + "ay", "Approved. Wrote conditions/R-02.txt")

    // A colleague undoes R-02, deletes its row, and edits the close of R-01.
    remove_file("museum/conditions/R-02.txt")
    write_file("museum/decisions.csv", older)
    delete_rows("requests.csv", "R-02")
    edit_file("requests.csv", "2028-01-09", "2027-12-19")
    press(app, "e", "Reloaded the files.")
    expect has_row(app, "R-01", "approved: changed!") and not screen(app).contains("a new close?")
  })
}

test "a close that's refused doesn't hide a document that couldn't be written" with scenarios {
  in_museum(() => {
    app = robe_closing_on("2027-09-26")
    deny_access_to("calendar.txt")
    press(app, "e", "close is the one that's held")
    expect screen(app).contains("the conditions or the calendar couldn't be written")
  })
}

// Returns what the curator is told. No file may change.
fn refused_start(today: Str = usual_date) -> Text {
  before = museum_files()
  told = run_command("museum --today {today}")
  expect told == CommandResult { exit_code: 1, stderr: told.stderr }
  expect not told.stderr.contains("terminal") and museum_files() == before
  told.stderr
}

fn edit_file(name: Str, from: Str, to: Str) {
  text = read_file("museum/{name}") else ""
  expect text.contains(from)
  write_file("museum/{name}", text.replace(from, to))
}

fn add_row(name: Str, row: Str) {
  text = read_file("museum/{name}") else panic("there's no such file")
  write_file("museum/{name}", "{text}{row}\n")
}

// Deletes the rows that have this id in any cell.
fn delete_rows(name: Str, id: Str) {
  text = read_file("museum/{name}") else panic("there's no such file")
  write_file("museum/{name}", text.lines().filter(row => not row.split(',').has(id)).join("\n"))
}

fn deny_access_to(name: Str) {
  scenarios.main_host().edit_disk(disk => disk.denied = ["museum/{name}"])
}

fn other_terms_message(request: Str) -> Text {
  "decisions.csv holds other terms for {request}, whose conditions are in conditions/. "
    + "Restore decisions.csv, or delete those conditions to accept what it holds."
}

test "an older decisions.csv doesn't take back a new close" with scenarios {
  in_museum(() => {
    app = open_museum()
    press(app, down.repeat(4) + "[".repeat(10) + "ay", "Approved. Wrote")
    older = saved_decisions()
    take_close(app, ["25 Jun 2027, instead of 16 Apr 2027"])
    newer = saved_decisions()
    write_file("museum/decisions.csv", older)

    before = museum_files()
    for (keys, lead) in [("R", "Couldn't reload."), ("{up}{up}xy", "Couldn't save.")] {
      press(app, keys, lead)
      expect screen_words(app).contains(other_terms_message("R-05")) and museum_files() == before
    }

    expect refused_start().contains(other_terms_message("R-05"))

    (is_restored, closes, light, rival) =
      each((true, "25 Jun", "24,000", "too much light"), (false, "16 Apr", "4,000", "fits"))
    if is_restored {
      write_file("museum/decisions.csv", newer)
    } else {
      remove_file("museum/conditions/R-05.txt")
    }

    press(app, down.repeat(3) + "R", "Reloaded the files.")
    written = read_file("museum/conditions/R-05.txt") else ""
    expect written.contains("5 Apr 2027 to {closes} 2027")
    expect written.contains("At most {light} lux-hours") and has_row(app, "R-06", rival)
  })
}

test "an older decisions.csv doesn't take back an offer, or a rotation's new close" with scenarios {
  in_museum(() => {
    app = open_museum()
    (request, keys) = each(("R-01", "day"), ("R-04", down.repeat(3) + "oay"))
    press(app, keys, "Approved. Wrote")
    older = saved_decisions()
    if request == "R-01" {
      press(app, "uyr\ray", "Offered. Wrote")
    } else {
      edit_requests(app, "2028-08-27", "2028-09-10")
      take_close(app, [])
    }

    write_file("museum/decisions.csv", older)
    expect refused_start().contains(other_terms_message(request))
  })
}

test "conditions are rewritten for a note or a changed object, and not for a changed term"
    with scenarios {
  in_museum(() => {
    press(open_museum(), down.repeat(4) + "ay", "Approved. Wrote")
    edit_file(
      "objects.csv",
      "Irises in Rain,Woodblock print,Garden prints,45000,3,180",
      "Irises,Woodblock print,Garden prints,50000,3,30",
    )
    edit_file("conditions/R-05.txt", "a new approval.\n", "a new approval.\nSent on Friday.\n")
    _ = open_museum()
    written = read_file("museum/conditions/R-05.txt") else ""
    expect written.contains("27 Jun 2027 to 26 Jul 2027") and not written.contains("Friday")

    edit_file("conditions/R-05.txt", "50 lux", "80 lux")
    expect refused_start().contains(other_terms_message("R-05"))
  })
}

// Gives showings.csv a last column, with these notes on W-101's rows for 2025 and 2029.
fn add_notes(first: Str, second: Str) {
  notes: [Str; 6] = ["notes", "", "", "", first, second]
  lines = (showings.utf8() else "").lines()
  rows = List.filled_by(lines.size, at => "{lines[at]},{notes.get(at) else ""}\n")
  write_file("museum/showings.csv", rows.join(""))
}

test "two ditto marks stop a start, at the first of their rows" with scenarios {
  in_museum(() => {
    (column, place) = each(
      ("venue", "showings.csv: line 5: "),
      ("notes", "showings.csv: line 5: "),
      ("medium", "objects.csv: line 3: "),
    )
    match column {
      "venue" => {
        edit_file("showings.csv", "Gallery 4,2025", "\",2025")
        edit_file("showings.csv", "W-101,Marsh centenary", "W-101,\"")
      }
      "notes" => add_notes("\"", "\"")
      else => {
        edit_file("objects.csv", "Fog,Watercolor", "Fog,\"")
        edit_file("objects.csv", "Watercolor and gouache", "\"")
      }
    }

    told = refused_start()
    expect told.contains(place) and told.contains("quote mark")
  })
}

test "a note of two lines hides no showing" with scenarios {
  in_museum(() => {
    add_notes("\"Glazed, UV film\nChecked, no change\"", "")
    expect screen(open_museum()).contains("15,000 lux-hours over")
  })
}

test "notes under a waiting request's name are kept, and stop only its approval" with scenarios {
  in_museum(() => {
    write_file("museum/conditions/R-03.txt", "My notes")
    app = open_museum()
    for (keys, told) in [
      ("R", "Reloaded the files."),
      (down + "ay", "Approved. Wrote conditions/R-02.txt"),
      (down + "xy", "Declined R-03"),
      ("uy", "R-03 is back in the queue"),
    ] {
      press(app, keys, told)
      expect read_file("museum/conditions/R-03.txt") == "My notes"
    }

    before = museum_files()
    press(app, "lay", "Couldn't save. The conditions would replace conditions/R-03.txt")
    expect museum_files() == before

    remove_file("museum/conditions/R-03.txt")
    press(app, "lay", "Approved. Wrote conditions/R-03.txt")
    expect approved_requests() == ["R-02", "R-03"]
  })
}

test "a venue of two lines reaches the borrower as one" with scenarios {
  in_museum(() => {
    edit_file("requests.csv", "Museum of Dress", "\"Museum of Dress{each("\n", "\r\n")}East Wing\"")
    app = open_museum()
    press(app, down + "a", "for Museum of Dress East Wing")
    press(app, "y", "Approved. Wrote")
    for name in ["conditions/R-02.txt", "calendar.txt"] {
      expect read_file("museum/{name}")?.contains("Museum of Dress East Wing") == true
    }

    expect has_row(reopen(app, usual_date, 1), "R-02", "approved")
  })
}

test "a changed request's note advises an undo only until the object leaves" with scenarios {
  in_museum(() => {
    app = open_museum()
    press(app, "day", "Approved. Wrote")
    edit_requests(app, "2028-01-09", "2028-01-16")
    (today, advice) =
      each(("2027-09-09", "needs an undo or a new id"), ("2027-09-10", "needs a new id"))
    expect screen(reopen(app, today, 0)).contains(advice)
  })
}

test "a commitment that goes over the allowance is named, beside any overlap" with scenarios {
  in_museum(() => {
    expect screen(open_museum()).lines()[22].is_blank()
    add_row("showings.csv", "P-413,Print Room,2027-03-01,2027-03-11,200,9,0")
    app = open_museum()
    expect screen(app).lines()[22].is_blank()

    warning = "In showings.csv, light goes over the allowance for P-413."
    edit_file("showings.csv", "2027-03-11", "2027-03-12")
    press(app, "R", warning)

    add_row("showings.csv", "P-413,Annex,2027-03-01,2027-03-31,20,8,0")
    told = screen(open_museum())
    expect told.contains(warning) and told.contains("overlap for P-413.")

    edit_file("objects.csv", "75000", "1")
    press(app, "R", "over the allowance for W-101 and 2 other objects.")
  })
}

test "a request that has to be checked is named until it has closed" with scenarios {
  in_museum(() => {
    app = open_museum()
    press(app, down.repeat(4) + "ay", "Approved. Wrote")
    edit_file("objects.csv", "Rain,Woodblock print,Garden prints,45000", "Rain,,,20000")
    warning = "The queue says \"check!\" for R-05."
    press(app, "R", warning)
    for (today, is_named) in [(usual_date, true), ("2027-06-25", true), ("2027-06-26", false)] {
      expect screen(open_museum(today)).contains(warning) == is_named
    }
  })
}

test "no warning hides another, or stops a decision" with scenarios {
  in_museum(() => {
    app = open_museum()
    press(app, down.repeat(4) + "ay", "Approved. Wrote conditions/R-05.txt")
    press(app, up.repeat(3) + "ay", "Approved. Wrote conditions/R-02.txt")
    for id in ["T-211", "P-412", "P-412"] {
      add_row("showings.csv", "{id},Hall,2027-06-01,2027-06-30,200,8,0")
    }

    deny_access_to("calendar.txt")
    press(app, each("R", down + "xy"), "\"check!\" for R-02 and 1 other request.")
    for words in ["couldn't be written", "overlap for P-412.", "over the allowance for P-412."] {
      expect screen_words(app).contains(words) and not screen(app).contains("Couldn't")
    }
  })
}
