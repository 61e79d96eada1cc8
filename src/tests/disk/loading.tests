// Files that can't be loaded, and ids that couldn't be saved.
import io
import /src/csv_rows { Mistake }
import /src/fixtures { today }
import /src/folder { open, save, saved_books }
import ./helpers { approval, delete_rows, edit_file, file, is_saved, museum_disk, refusal }

with Fs, Disk, FileInfo, FileControl = museum_disk()

// `bytes` is what each takes up in a file's name, which has room for 255 with its ".txt".
table Letter | text: Str | bytes: Int {
  capital    | "R"       | 1
  small      | "r"       | 1
  dot        | "."       | 1
  slash      | "/"       | 3
  accented   | "é"       | 6
  chinese    | "光"      | 9
}

test "damaged decisions are never replaced" {
  change = approval(0)
  damaged = each("", "shopping list\n")
  io.save("m/decisions.csv", damaged)
  expect save("m", change, today()) fails Mistake { .. }
  expect file("m/decisions.csv") == damaged
}

test "decisions that can't be read aren't taken to be none" {
  _ = save("m", approval(0), today())
  Fs.denied = ["m/decisions.csv"]
  expect open("m", today()) fails io.Error { reason: :denied, .. }
  expect file("m/conditions/R1.txt") is not none
}

test "a letter in Windows-1252 is reported with its file and its line" {
  _ = save("m", approval(0), today())
  (name, line) =
    each(("objects.csv", 3), ("showings.csv", 2), ("requests.csv", 4), ("decisions.csv", 3))
  io.append_lines("m/{name}", concat(["Mus", [u8(0xe9)], "e\n"]))
  expect open("m", today()) fails Mistake {
    file: name,
    message: "line {line}: a character isn't in UTF-8, so save the file as CSV UTF-8",
  }
}

test "a request whose id could never be saved is reported with its line" {
  _ = save("m", approval(0), today())
  id = each("r1", "Заявка Государственного Русского музея на осень 2027")
  edit_file("m/requests.csv", "../R2,", "{id},")
  delete_rows("m/requests.csv", "R1")
  expect refusal().starts_with("requests.csv: line 2: {id} ")
}

test "a request is either reported when it's loaded, or can be decided in every way" {
  letter = each(Letter.all)
  longest = 251 / letter.bytes
  count = each(1, 2, longest, longest + 1)
  id = letter.text.repeat(count)

  // RR was declined, and its row has been given to the new request.
  edit_file("m/requests.csv", "R1,", "RR,")
  _ = save("m", :decline(saved_books().requests[0]), today())
  edit_file("m/requests.csv", "RR,", "{id},")
  books = open("m", today()).books catch Mistake(mistake) {
    expect "{mistake}".starts_with("requests.csv: line 2: ") and (id == "rr" or count > longest)
    return
  }

  if books.decision(id) is some(made) { expect is_saved(:undo(made)) }
  for change in [approval(0), :decline(books.requests[0])] {
    contents = save("m", change, today())
    expect contents.unwritten is none
    expect is_saved(:undo(contents.books.decision(id) else panic("it was just saved")))
  }
}
