import system { FakeDisk }
import ./dealing { BallId }
import ./helpers { pick }

with Fs, Disk, FileInfo, FileControl = FakeDisk.new()

fn as_dealt() -> PlayState { PlayState(BallId(:easy, 1)) }

fn after_swap() -> PlayState {
  var state = as_dealt()
  state.game.swap(pick(2, :green))
  state
}

// Opens a file that isn't there yet, and saves easy ball 1 in it.
fn started(path: Path = "game.sav") -> SaveFile {
  var file = SaveFile(path)
  expect file.open() is none
  file.save_if_changed(as_dealt())
  file
}

fn saved_swaps(path: Path = "game.sav") -> Int? {
  var file = SaveFile(path)
  (try file.open()).game.swap_count()
}

test "a file is in use from its first save until its game ends, and then has the last one" {
  var file = started()
  expect saved_swaps() fails Failure { problem: :in_use, .. }
  file.save_if_changed(after_swap())
  expect saved_swaps() fails Failure { problem: :in_use, .. }

  _ = take file
  expect saved_swaps() == 1
  expect Fs.files.keys() == ["game.sav"]
}

test "a file that has only been opened is in use too" {
  _ = started()
  var file = SaveFile("game.sav")
  expect file.open() is not none
  expect saved_swaps() fails Failure { problem: :in_use, .. }
}

test "a link stays a link, and shares its file's lock" {
  file_details.make_symlink("game.sav", "link")
  var file = started("link")
  file.save_if_changed(after_swap())
  expect saved_swaps("game.sav") fails Failure { problem: :in_use, .. }

  _ = take file
  expect saved_swaps("game.sav") == 1
  expect file_details.link_target("link") == "game.sav".bytes
}

test "a full disk leaves the last good save, and nothing else" {
  var file = started()
  Fs.free_bytes = 0
  expect file.save_if_changed(after_swap()) fails Failure { problem: :unsaved(:full), .. }

  _ = take file
  expect saved_swaps() == 0
  expect Fs.files.keys() == ["game.sav"]
}

test "nothing is written if nothing has changed" {
  var file = started()
  Fs.free_bytes = 0
  file.save_if_changed(as_dealt())
}

test "a file that's removed during the game is made again" {
  var file = started()
  io.remove("game.sav")
  file.save_if_changed(after_swap())

  _ = take file
  expect saved_swaps() == 1
}

test "a file that another game has made since is never replaced" {
  var first = SaveFile("game.sav")
  expect first.open() is none
  if each(false, true) {
    first.save_if_changed(as_dealt())
    io.remove("game.sav")
  }

  var second = started()
  second.save_if_changed(after_swap())
  _ = take second
  expect first.save_if_changed(PlayState(BallId(:easy, 2))) fails Failure { problem: :changed, .. }
  expect saved_swaps() == 1
}

fn replace_with_copy() { io.save("game.sav", io.read("game.sav")) }

test "an identical copy that another running game has opened is left to that game" {
  var first = started(), second = SaveFile("game.sav")
  replace_with_copy()
  expect second.open() is not none
  if each(false, true) { Fs.write_file("game.sav", []) }
  before = io.read("game.sav")
  expect first.save_if_changed(after_swap()) fails Failure { problem: :in_use, .. }
  expect first.ensure_saved(as_dealt()) fails Failure { problem: :in_use, .. }

  expect io.read("game.sav") == before
  second.save_if_changed(after_swap())
}

test "a game that has carried on from an identical copy keeps others out again" {
  var file = started()
  replace_with_copy()
  file.save_if_changed(after_swap())
  expect saved_swaps() fails Failure { problem: :in_use, .. }
}

test "a folder or a pipe that has taken the name is left alone" {
  var file = started()
  io.remove("game.sav")
  if each(false, true) {
    io.make_folders("game.sav")
  } else {
    file_details.make_pipe("game.sav", 0o600)
  }

  before = io.stat("game.sav")
  expect file.save_if_changed(after_swap()) fails Failure { problem: :changed, .. }
  expect io.stat("game.sav") == before
}

test "a name that ends in a slash makes no file" {
  expect started("games/") fails Failure { problem: :unsaved(:is_folder), .. }
  expect Fs.files.is_empty()
}

test "leaving writes nothing to a file that holds the save, even a read-only copy" {
  var file = started()
  if each(false, true) { replace_with_copy() }
  file_details.chmod("game.sav", each(0o644, 0o444))
  before = io.stat("game.sav")
  Fs.free_bytes = 0
  file.ensure_saved(as_dealt())
  expect io.stat("game.sav") == before
}

test "a command that changes nothing doesn't look at the file" {
  var file = started()
  Fs.write_file("game.sav", "glue")
  file.save_if_changed(as_dealt())
  expect io.read_text("game.sav") == "glue"
}

test "a disk that can't trade two names saves too" {
  Fs.supports_swaps = false
  var file = started()
  file.save_if_changed(after_swap())
  expect saved_swaps() fails Failure { problem: :in_use, .. }

  _ = take file
  expect saved_swaps() == 1
  expect Fs.files.keys() == ["game.sav"]
}

test "a hard link keeps the older save" {
  var file = started()
  file_details.make_hard_link("game.sav", "link")
  file.save_if_changed(after_swap())
  expect saved_swaps("link") == 0
}
