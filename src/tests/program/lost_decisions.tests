// A decisions.csv that has lost a showing, or holds other terms than its conditions give.
import server/scenarios { read_file, remove_file, write_file }
import /src/fixtures { down, up }
import ./helpers {
  edit_file, edit_requests, has_row, in_museum, museum_files, open_museum, press, refused_start,
  saved_decisions, screen, screen_words, take_close,
}

fn other_terms_message(request: Str) -> Text {
  "decisions.csv holds other terms for {request}, whose conditions are in conditions/. "
    + "Restore decisions.csv, or delete those conditions to accept what it holds."
}

test "it won't start while an approval is lost, and does once it's restored" with scenarios {
  in_museum(() => {
    app = open_museum()
    press(app, down.repeat(4) + "ay", "Approved. Wrote conditions/R-05.txt")
    app.type_text("q")
    expect app.wait_for_exit(1s) == 0
    saved = saved_decisions()
    remove_file("museum/decisions.csv")

    expect refused_start()
      == "lightleft: decisions.csv has no approval or offer for R-05, whose conditions are in conditions/. Restore decisions.csv, or delete those conditions to give the showings up.\n"

    write_file("museum/decisions.csv", saved)
    again = open_museum()
    press(again, down.repeat(5), "1 Feb 2028 to 14 Apr 2028")
    expect has_row(again, "R-05", "approved") and has_row(again, "R-06", "too much light")
  })
}

test "an older decisions.csv stops everything until the lost showing is given up" with scenarios {
  in_museum(() => {
    app = open_museum()
    press(app, down + "ay", "Approved. Wrote conditions/R-02.txt")
    older = saved_decisions()
    press(app, down.repeat(3) + "ay", "Approved. Wrote conditions/R-05.txt")
    write_file("museum/decisions.csv", older)

    before = museum_files()
    for (keys, lead) in [("{up}{up}xy", "Couldn't save."), ("R", "Couldn't reload.")] {
      press(app, keys, lead)
      expect screen_words(app).contains(
        "{lead} decisions.csv has no approval or offer for R-05, whose conditions are in conditions/. Restore decisions.csv, or delete those conditions to give the showings up."
      )
      expect museum_files() == before
    }

    remove_file("museum/conditions/R-05.txt")
    press(app, "R", "Reloaded the files.")
    expect has_row(app, "R-02", "approved")
    press(app, down + down, "5 Apr 2027 to 25 Jun 2027")
    expect has_row(app, "R-05", "fits")
  })
}

test "an older decisions.csv doesn't take back a new close" with scenarios {
  in_museum(() => {
    app = open_museum()
    press(app, down.repeat(4) + "[".repeat(10) + "ay", "Approved. Wrote")
    older = saved_decisions()
    take_close(app, ["25 Jun 2027, instead of 16 Apr 2027"])
    newer = saved_decisions()
    write_file("museum/decisions.csv", older)

    before = museum_files()
    for (keys, lead) in [("R", "Couldn't reload."), ("{up}{up}xy", "Couldn't save.")] {
      press(app, keys, lead)
      expect screen_words(app).contains(other_terms_message("R-05")) and museum_files() == before
    }

    expect refused_start().contains(other_terms_message("R-05"))

    (is_restored, closes, light, rival) =
      each((true, "25 Jun", "24,000", "too much light"), (false, "16 Apr", "4,000", "fits"))
    if is_restored {
      write_file("museum/decisions.csv", newer)
    } else {
      remove_file("museum/conditions/R-05.txt")
    }

    press(app, down.repeat(3) + "R", "Reloaded the files.")
    written = read_file("museum/conditions/R-05.txt") else ""
    expect written.contains("5 Apr 2027 to {closes} 2027")
    expect written.contains("At most {light} lux-hours") and has_row(app, "R-06", rival)
  })
}

test "an older decisions.csv doesn't take back an offer, or a rotation's new close" with scenarios {
  in_museum(() => {
    app = open_museum()
    (request, keys) = each(("R-01", "day"), ("R-04", down.repeat(3) + "oay"))
    press(app, keys, "Approved. Wrote")
    older = saved_decisions()
    if request == "R-01" {
      press(app, "uyr\ray", "Offered. Wrote")
    } else {
      edit_requests(app, "2028-08-27", "2028-09-10")
      take_close(app, [])
    }

    write_file("museum/decisions.csv", older)
    expect refused_start().contains(other_terms_message(request))
  })
}

test "conditions are rewritten for a note or a changed object, and not for a changed term"
    with scenarios {
  in_museum(() => {
    press(open_museum(), down.repeat(4) + "ay", "Approved. Wrote")
    edit_file(
      "objects.csv",
      "Irises in Rain,Woodblock print,Garden prints,45000,3,180",
      "Irises,Woodblock print,Garden prints,50000,3,30",
    )
    edit_file("conditions/R-05.txt", "a new approval.\n", "a new approval.\nSent on Friday.\n")
    _ = open_museum()
    written = read_file("museum/conditions/R-05.txt") else ""
    expect written.contains("27 Jun 2027 to 26 Jul 2027") and not written.contains("Friday")

    edit_file("conditions/R-05.txt", "50 lux", "80 lux")
    expect refused_start().contains(other_terms_message("R-05"))
  })
}

test "e asks nothing if its reload finds other terms in the conditions" with scenarios {
  in_museum(() => {
    app = open_museum()
    press(app, down.repeat(4) + "ay", "Approved. Wrote")
    edit_file("requests.csv", "2027-06-25", "2027-06-18")
    edit_file("conditions/R-05.txt", "50 lux", "80 lux")
    before = museum_files()
    press(app, "e", "Couldn't reload. decisions.csv holds other terms for R-05")
    expect not screen(app).contains("a new close?") and museum_files() == before
  })
}
