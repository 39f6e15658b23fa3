import sim
import system { FakeDisk, FakeLog }
import ./helpers { page_of, written }

with Fs, Disk, FileInfo, FileControl = FakeDisk.new(), Log = FakeLog.new()

fn file_of(notes: Str) -> Text { saved.encode(page_of(notes), []) }

fn on_disk() -> Text { written(load("notes.json").0.items) }

test "another program's change is only overwritten on request" {
  var known = load("notes.json").1
  Fs.files["notes.json"] = file_of("theirs").into_bytes()
  expect save("notes.json", edit known, file_of("mine"), false) fails ChangedElsewhere {}
  expect on_disk() == "theirs"
  save("notes.json", edit known, file_of("mine"), true)
  expect on_disk() == "mine"
}

test "a failing disk leaves a whole version, and isn't taken for another program" {
  var known = load("notes.json").1
  save("notes.json", edit known, file_of("[a]"), false)
  simulate(() => {
    for version in ["[a:y]", "[a:yn]"] {
      save("notes.json", edit known, file_of(version), false) catch io.Error(_) {}
    }
  })

  expect ["[a]", "[a:y]", "[a:yn]"].has(on_disk())
  save("notes.json", edit known, file_of("last"), false)
  Disk.restart(Sim.below(9))
  expect on_disk() == "last"
}
