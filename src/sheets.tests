const objects_header = "id,title,medium,group,allowance,years,rest_days\n"

// Returns what the curator is told about these rows of objects.csv.
fn objects_mistake(rows: Str) -> Text {
  _ = read_objects(objects_header + rows) catch e { return "{e}" }
  "no mistake"
}

test "objects are read as a spreadsheet saves them" {
  objects = read_objects(
    "\u{feff}ID,Title,Medium,Group,Allowance,Years,Rest days,Shelf\r\n"
      + "W1,\"Harbor, dawn\", Watercolor ,Sea,75000,5,180,B4\r\n,,,,,,,\r\n"
  )
  care = Care { allowance: 75_000, years: 5, rest_days: 180 }
  expect objects.values()
    == [Object { id: "W1", title: "Harbor, dawn", medium: "Watercolor", group: "Sea", care }]
}

test "a mistake in the objects is reported with its line" {
  expect objects_mistake("W1,a,b,,1,1,0\nW1,a,b,,1,1,0\n")
    == "objects.csv: line 3: W1 is listed twice"
  expect objects_mistake("W1,a,b,,1,0,0\n") == "objects.csv: line 2: years must be 1 to 100"
  expect objects_mistake("W1,a,b,,1.5,1,0\n")
    == "objects.csv: line 2: allowance must be a whole number"
  expect objects_mistake(",a,b,,1,1,0\n") == "objects.csv: line 2: id can't be blank"
  expect objects_mistake("W1,a,b,,1,1,\n")
    == "objects.csv: line 2: rest_days is empty, but must be a whole number"
  expect objects_mistake("W1,a\n")
    == "objects.csv: line 2: a row has a different number of cells than the header"
}

test "a missing column is a mistake even if there are no rows" {
  expect read_objects("id,title,medium,group,allowance,years,rest\n") fails Mistake {
    message: "no column is named rest_days",
    ..,
  }
}
