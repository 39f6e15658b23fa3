// Reads and writes the notes' file, without overwriting what another program has put there.
import io
import ./saved { Notes }

// What this run knows the file to hold. After a save that failed, it may hold `attempted` instead.
pub type Known { contents: Frozen<List<u8>>, attempted: Frozen<List<u8>>? = none }

pub data ChangedElsewhere {}

// A save freezes the screen, so it doesn't wait long for another program's.
const max_wait = 2s

// A file that's missing holds no notes yet, unless it has to exist.
pub fn load(path: Path, must_exist: Bool = false) -> (Notes, Known) {
  claim if succeeds {
    io.read returned _ or (not must_exist and io.read failed io.Error { reason: :missing, .. })
  }

  claim every io.read(_, _) returned contents {
    if succeeds { saved.decode(contents) returns notes and notes == result.0 }
  }

  contents = io.read(path) catch e {
    if must_exist or e.reason is not :missing { fail e }
    []
  }

  (saved.decode(contents), Known { contents: Frozen.of(contents) })
}

// Whether the file can be read, and is as this run last found it or left it.
pub fn is_unchanged(path: Path, known: Known) -> Bool {
  contents = io.read(path) catch e { return e.reason is :missing and known.contents.is_empty() }
  contents == known.contents.value
}

// Whether the file held notes and has gone. One that can't be looked at isn't known to have gone.
pub fn is_removed(path: Path, known: Known) -> Bool {
  found = io.stat(path) catch _ { return false }
  found is none and not known.contents.is_empty()
}

pub fn save(path: Path, edit known: Known, text: Str, overwrites: Bool) {
  claim if succeeds { io.update returned _ and known.contents.value == text.bytes }

  contents = Frozen.of(copy text.bytes)
  io.update(path, wait: max_wait, f: found => {
    if found is some(bytes) and bytes != known.contents.value {
      is_ours = known.attempted is some(attempted) and bytes == attempted.value
      if not is_ours and not overwrites { fail ChangedElsewhere {} }
      known.contents = Frozen.of(copy bytes)
    }

    known.attempted = contents
    contents.value
  })

  known = Known { contents }
}
