// Keeps a game in a file between sittings.
import file_changes { Snapshot }
import io
import json
import ./game { Game }

// `seen` is what the file held when this run last read or wrote it.
pub type SaveFile { path: Path, seen: Snapshot, has_written: Bool = false }

pub data NotAGame { reason: Text }

// Fails for a pipe, a socket or a device, without opening it.
pub fn open(path: Path) -> SaveFile {
  if io.stat(path) is some(found) and found.kind is not :file | :folder {
    fail NotAGame { reason: "it isn't an ordinary file" }
  }

  SaveFile { path, seen: file_changes.snapshot(path) }
}

// Returns none if there's no such file yet. Fails if it holds anything but a saved game.
pub fn SaveFile.load(self) -> Game? {
  contents = try @seen.bytes
  loaded = json.decode_saved<Game>(contents) catch e { fail NotAGame { reason: "{e}" } }
  if not loaded.is_sound() { fail NotAGame { reason: "no play could have led to it" } }
  loaded
}

// Fails if another run has written the file meanwhile, since saving would erase its concessions.
pub fn SaveFile.save(edit self, current: Game) {
  contents = json.encode(current).into_bytes()

  // The first save is never skipped, since the last run may have failed before its own was synced.
  if @has_written and @seen.bytes == contents { return }
  @seen.replace_if_unchanged(@path, contents)
  @seen = Snapshot { bytes: contents }
  @has_written = true
}
