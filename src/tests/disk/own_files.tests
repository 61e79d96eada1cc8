// The curator's own files in conditions/.
import file_details
import io
import sim
import tasks
import /src/change { Change }
import /src/fixtures { today }
import /src/folder { open, save, saved_books }
import ./helpers {
  Wish, approval, delete_rows, file, held, museum_disk, refusal, rotation_for, stock_two_objects,
}

with Fs, Disk, FileInfo, FileControl = museum_disk()

type Belonging = notes | empty_file | other_conditions | subfolder | link | broken_link

fn Belonging.put_at(self, path: Path) {
  match self {
    :notes => io.save(path, "My notes")
    :empty_file => io.save(path, "")
    :other_conditions => io.save(path, "CONDITIONS OF DISPLAY\n\nRequest  R9, approved\n")
    :subfolder => io.make_folders(path)
    :link => file_details.make_symlink("../objects.csv", path)
    :broken_link => file_details.make_symlink("gone.txt", path)
  }
}

type Act = approve | offer | rotate | decline | undo | reload
type Acts = List<(Act, Bool)> where it.size <= 8

test "a curator's notes, folders and copies of the conditions are never removed" {
  _ = save("m", approval(0), today())
  for name in ["R1-signed.txt", "R1.txt.bak", "R1", "R%31.txt", "R.txt"] {
    io.copy_file("m/conditions/R1.txt", "m/conditions/{name}")
  }

  io.save("m/conditions/R7.txt", "Request  R7, by phone\n")
  io.save("m/conditions/100%.txt", [u8(0xe9)])
  io.make_folders("m/conditions/old.txt")
  io.remove("m/conditions/R1.txt")
  own = io.list_names("m/conditions")
  delete_rows("m/requests.csv", "R1")
  delete_rows("m/decisions.csv", "R1")
  expect open("m", today()).unwritten is none and io.list_names("m/conditions") == own
}

test "conditions that were rewritten beyond recognition are the curator's, once they aren't held" {
  _ = save("m", approval(0), today())
  io.save("m/conditions/R1.txt", "100 lux is fine\n")
  io.remove("m/decisions.csv")
  expect open("m", today()).unwritten is none
  expect file("m/conditions/R1.txt") == "100 lux is fine\n"
}

test "a link that leads out of the folder isn't taken for conditions" {
  _ = open("m", today())
  io.save("policy.txt", "")
  file_details.make_symlink("../../policy.txt", "m/conditions/policy.txt")
  expect save("m", approval(0), today()).unwritten is none
}

test "whatever is decided, the curator's own file stays, and stops only what would replace it" (
  belonging: Belonging,
  acts: Acts,
  has_capital: Bool,
  ignores_case: Bool,
) {
  Fs.ignores_case = ignores_case
  stock_two_objects()
  _ = open("m", today())
  name = if has_capital { "R1.txt" } else { "r1.txt" }
  belonging.put_at("m/conditions/{name}")
  before = file("m/conditions/{name}")
  for (act, is_its_request) in acts {
    wish: Wish = if is_its_request { :first } else { :third }
    change: Change? = match act {
      :approve => wish.given("A")
      :offer => wish.given("B")
      :rotate => rotation_for(wish)
      :decline => :decline(wish.request())
      :undo => saved_books().decision(wish.id).map(made => Change.undo(made))
      :reload => none
    }

    is_valid = act is :undo | :reload or held() == [] and saved_books().decision(wish.id) is none
    would_replace =
      is_its_request and act is :approve | :offer | :rotate and (has_capital or ignores_case)
    files = copy Fs.files
    told = refusal(change)
    expect io.list_names("m/conditions").has(name) and file("m/conditions/{name}") == before
    expect not would_replace or Fs.files == files
    expect not is_valid
      or told.contains(if would_replace { "replace conditions/R1.txt" } else { "it went ahead" })
  }
}

test "whatever fails while two curators decide its request, the curator's own file stays" {
  set_time_limit(120s)
  stock_two_objects()
  _ = open("m", today())
  Belonging.notes.put_at("m/conditions/R1.txt")
  changes = [Wish.first.given("A"), :decline(Wish.first.request())]
  _ = simulate(() => tasks.map_index(2, at => sim.with_crashes(() => refusal(changes[at]))))
  _ = open("m", today())
  expect held() == [] and file("m/conditions/R1.txt") == "My notes"
}
