// The tests in this folder run the real main on a simulated machine, with a copy of example/.
import csv
import tasks
import extra/tui
import server/scenarios {
  CommandResult, HostProcess, becomes_true, read_file, run_command, start_command, write_file,
}
import /src/fixtures { down, up, usual_date }
import /src/main

pub fn in_museum(scene: fn()) {
  files = [
    ("museum/objects.csv", fixtures.example_objects.bytes),
    ("museum/showings.csv", fixtures.example_showings.bytes),
    ("museum/requests.csv", fixtures.example_requests.bytes),
  ]
  scenarios.run(main.main, autostart: false, files: files, scene)
}

pub fn open_museum(today: Str = usual_date) -> HostProcess {
  app = start_command("museum --today {today}", has_terminal: true)
  press(app, "", "Harbor at Dawn")
  app
}

// Closes the program, and opens it on another day at the request in this row.
pub fn reopen(app: HostProcess, today: Str, row: Int) -> HostProcess {
  app.signal(:kill)
  again = open_museum(today)
  press(again, up.repeat(6) + down.repeat(row), "R-0{row + 1} was")
  again
}

// Returns what the curator is told. No file may change.
pub fn refused_start(today: Str = usual_date) -> Text {
  before = museum_files()
  told = run_command("museum --today {today}")
  expect told == CommandResult { exit_code: 1, stderr: told.stderr }
  expect not told.stderr.contains("terminal") and museum_files() == before
  told.stderr
}

// Types the keys, and waits for the screen to show the text.
pub fn press(app: HostProcess, keys: Str, expected: Str) {
  app.type_text(keys)
  expect becomes_true(5s, () => screen(app).contains(expected))
}

pub fn screen(app: HostProcess) -> Text {
  var pane = tui.Pane.new(80, 24, 0)
  _ = pane.push(app.terminal_output().bytes)
  pane.frame(0).text()
}

// The words on the screen, as one line.
pub fn screen_words(app: HostProcess) -> Text { screen(app).words().list().join(" ") }

pub fn has_row(app: HostProcess, id: Str, standing: Str) -> Bool {
  screen(app)
    .lines()
    .any(
      line => line.starts_with(" {id} ")
        and line.replace("┃", "").trim_end().ends_with(" {standing}")
    )
}

pub fn museum_files() -> Map<Text, List<u8>> {
  scenarios.main_host().edit_disk(disk => copy disk.files)
}

pub fn saved_decisions() -> Text {
  read_file("museum/decisions.csv") else panic("none are saved")
}

pub fn approved_requests() -> List<Text> {
  rows = csv.rows(read_file("museum/decisions.csv") else "", ',')
  rows.filter(row => row[1] == "approved").map(row => row[0])
}

pub fn edit_file(name: Str, from: Str, to: Str) {
  text = read_file("museum/{name}") else ""
  expect text.contains(from)
  write_file("museum/{name}", text.replace(from, to))
}

pub fn add_row(name: Str, row: Str) {
  text = read_file("museum/{name}") else panic("there's no such file")
  write_file("museum/{name}", "{text}{row}\n")
}

// Deletes the rows that have this id in any cell.
pub fn delete_rows(name: Str, id: Str) {
  text = read_file("museum/{name}") else panic("there's no such file")
  write_file("museum/{name}", text.lines().filter(row => not row.split(',').has(id)).join("\n"))
}

pub fn deny_access_to(name: Str) {
  scenarios.main_host().edit_disk(disk => disk.denied = ["museum/{name}"])
}

// Replaces some text in requests.csv, and reloads.
pub fn edit_requests(app: HostProcess, from: Str, to: Str) {
  edit_file("requests.csv", from, to)
  app.type_text("R")
  _ = tasks.sleep(1s)
  expect screen(app).contains("Reloaded the files.")
}

pub fn take_close(app: HostProcess, question: [Str]) {
  press(app, "e", "a new close?")
  for words in question { expect screen(app).contains(words) }
  press(app, "y", "Changed the close. Wrote")
}

pub fn expect_close_refused(app: HostProcess, reason: Str) {
  before = museum_files()
  press(app, "e", reason)
  app.type_text("y")
  _ = tasks.sleep(1s)
  expect museum_files() == before
}

// Approves R-02, and edits its close.
pub fn robe_closing_on(closes: Str) -> HostProcess {
  app = open_museum()
  press(app, down + "ay", "Approved. Wrote")
  edit_requests(app, "2027-09-26", closes)
  app
}
