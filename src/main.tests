// These tests run the real main on a simulated machine.
import extra/tui
import server/scenarios {
  CommandResult, HostProcess, becomes_true, read_file, run_command, start_command, write_file,
}

const objects: [u8] = embed "../example/objects.csv"
const showings: [u8] = embed "../example/showings.csv"
const requests: [u8] = embed "../example/requests.csv"

fn in_museum(scene: fn()) {
  files = [
    ("museum/objects.csv", objects),
    ("museum/showings.csv", showings),
    ("museum/requests.csv", requests),
  ]
  scenarios.run(main, autostart: false, files: files, scene)
}

fn screen(app: HostProcess) -> Text {
  var pane = tui.Pane.new(80, 24, 0)
  _ = pane.push(app.terminal_output().bytes)
  pane.frame(0).text()
}

// Types the keys, and waits for the screen to show the text.
fn press(app: HostProcess, keys: Str, expected: Str) {
  app.type_text(keys)
  expect becomes_true(5s, () => screen(app).contains(expected))
}

fn open_museum() -> HostProcess {
  app = start_command("museum --today 2027-01-07", has_terminal: true)
  press(app, "", "Harbor at Dawn")
  app
}

test "q quits, and Ctrl-C isn't a success" with scenarios {
  in_museum(() => {
    (key, code) = each(("q", 0), ("\x03", 130))
    app = open_museum()
    app.type_text(key)
    expect app.wait_for_exit(1s) == code
  })
}

test "it says why it can't start" with scenarios {
  in_museum(() => {
    expect run_command("museum").stderr.contains("can't use the terminal")
    expect run_command("attic")
      == CommandResult { exit_code: 1, stderr: "lightleft: \"attic/\": no such file or folder\n" }

    write_file("museum/objects.csv", "id\n")
    expect run_command("museum") == CommandResult {
      exit_code: 1,
      stderr: "lightleft: objects.csv: line 1: no column is named title\n",
    }
  })
}

test "an approval is written out, is there the next time, and can be undone" with scenarios {
  in_museum(() => {
    app = open_museum()
    press(app, "day", "Approved. Wrote conditions/R-01.txt and calendar.txt.")
    expect read_file("museum/conditions/R-01.txt")?.contains("At most 40 lux") == true
    expect read_file("museum/calendar.txt")?.contains("40 lux, R-01 approved") == true
    app.signal(:kill)

    again = open_museum()
    press(again, "\x1b[A", "R-01 was approved")
    press(again, "uy", "R-01 is back in the queue")
    expect read_file("museum/conditions/R-01.txt") is none
    press(again, "xy", "Declined R-01")
  })
}
