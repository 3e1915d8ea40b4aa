// A save file that one running game has to itself.
//
// The lock is on the file and not on a name beside it, so it holds through a link, leaves nothing
// behind and ends with the process. A save replaces the file, so the new one is locked before it
// gets the name.
import file_details
import io
import system { Disk, FsError }
import unix { FileControl }
import ./dealing { BallId }
import ./draft { Draft }
import ./play_state { PlayState }
import ./save

pub type SaveFile {
  path: Path,
  locked: io.File? = none,
  stored: List<u8> = [],   // the save that this game last read or wrote
  encoded: List<u8> = [],  // that save as this version would write it
}

pub type Problem =
  | in_use
  | in_progress(BallId)
  | changed
  | flawed(save.Flaw)
  | unopened(FsError)
  | unsaved(FsError)

pub data Failure { path: Text, problem: Problem }

pub Failure is Shown {
  fn text(self) -> LogLine {
    match @problem {
      :in_use => "{@path}: another game is using it"
      :in_progress(id) => {
        advice: LogLine = "Leave out --level and --ball to resume it"
        "{@path}: it has a game in progress on {id.name()}. {advice}"
      }
      :changed => "{@path}: something else has changed it"
      :flawed(flaw) => "{@path}: {flaw.message}"
      :unopened(reason) => "{@path}: can't open it: {reason}"
      :unsaved(reason) => "{@path}: can't save it: {reason}"
    }
  }
}

pub fn SaveFile.new(take path: Path) -> SaveFile { SaveFile { path } }

pub fn SaveFile.failure(self, problem: Problem) -> Failure {
  Failure { path: @path.display(), problem }
}

// Locks the file and returns what it holds, or none if there's no file yet.
pub fn SaveFile.open(edit self) -> PlayState? {
  {
    found = try io.stat(@path)
    if found.kind is not :file { fail @failure(:flawed(:not_whole)) }
    file = io.open_to_write(@path, create: false)
    file.lock(0s)

    // A running game gives up its old file's lock each time that it saves.
    if not has_name(file, @path) { fail @failure(:in_use) }

    // Some other file may be huge, so it isn't read to its end.
    if file.read_exact(0, save.signature.size) == copy save.signature.bytes {
      @stored = file.read_all()
    }

    @locked = file
  } catch io.Error(e) {
    fail @failure(if e.reason is :busy { :in_use } else { :unopened(e.reason) })
  }

  state = save.decode(@stored) catch flaw { fail @failure(:flawed(flaw)) }

  // An older save spells the same game with other bytes, which mustn't count as a change.
  @encoded = save.encode(state)
  state
}

// Saves the game and the record if they've changed. If they haven't, it only looks at the file when
// the player is leaving, which is the last chance to make it again.
pub fn SaveFile.keep(edit self, state: PlayState, is_leaving: Bool = false) {
  claim if succeeds and is_leaving { SaveFile.store returned _ }

  contents = save.encode(state)
  if contents == @encoded and not is_leaving { return }
  @store(contents) catch e {
    fail match e {
      Failure(failure) => failure
      io.Error(error) => @failure(:unsaved(error.reason))
      FsError(reason) => @failure(:unsaved(reason))
    }
  }
}

// Saves until the file is seen to hold the save, since it may be changed while the disk syncs.
fn SaveFile.store(edit self, contents: [u8]) {
  claim if succeeds {
    @encoded == contents and last SaveFile.inspect returned intact and intact == @stored.size
  }

  loop {
    intact = @inspect()
    if intact == @stored.size and @encoded == contents { return }
    @try_replace(contents, intact)
  }
}

// Returns how many bytes of this game's last save the file has, or none if there's no file. Fails
// if it holds anything else or another game has opened it, and otherwise leaves it locked.
fn SaveFile.inspect(edit self) -> Size? {
  loop {
    if @locked is some(file) and has_name(file, @path) { return @intact_size(file) }
    newcomer = file_details.open_regular_file(@path) catch e {
      if e.reason is :missing { return none }
      if e.reason is :is_folder | :not_file { fail @failure(:changed) }
      fail e
    }

    // It's read first, so that another game's save is never locked. A shared lock keeps games out
    // too, and can be had on a file that's read-only.
    _ = @intact_size(newcomer)
    newcomer.lock(0s, shared: true) catch io.Error { reason: :busy, .. } { fail @failure(:in_use) }
    @locked = newcomer
  }
}

// Fails unless the file holds this game's last save, whole or cut short.
fn SaveFile.intact_size(self, file: io.File) -> Size {
  claim never uses files except [files.read]
  claim every contents: List<u8> {
    if succeeds and io.holds(file.name, contents) {
      @stored.starts_with(contents) and result == contents.size
    }
  }

  found = file.read_all(max_bytes: @stored.size) catch e {
    if e.reason is :too_large | :changed { fail @failure(:changed) }
    fail e
  }

  if not @stored.starts_with(found) { fail @failure(:changed) }
  found.size
}

// Saves over what `inspect` found, or does nothing if the file has changed since.
fn SaveFile.try_replace(edit self, contents: [u8], intact: Size?) {
  claim before Disk.publish(_, _, _) { is_ready(contents, intact) }
  claim before FileControl.swap_in(_, _, _, _) { is_ready(contents, intact) }

  target = file_details.resolve_link(@path)
  draft = Draft(target, if intact is none { :nothing } else { :writable })
  is_placed = {
    draft.fill(contents)
    @inspect() == intact and @place(draft, intact)
  } catch e {
    draft.discard()
    fail e
  }

  if is_placed {
    @locked = draft.into_file()
    @stored = contents
    @encoded = contents
  } else {
    draft.discard()
  }

  // Names that were traded back have to reach the disk too.
  io.sync_parent(target)
}

fn SaveFile.place(self, draft: Draft, intact: Size?) -> Bool {
  size = intact else return draft.publish()
  draft.replace(@locked else panic("inspect locks the file that it finds"), @stored[..size])
}

// Whether the draft is locked and on the disk, and the file has been found unchanged since then.
spec fn is_ready(contents: [u8], intact: Size?) -> Bool {
  io.File.lock(shared: false) returned _
    and io.File.add(_, contents) returned _
    and io.File.sync returned _
    and after io.File.sync(_) returned _ { SaveFile.inspect returned intact }
}

fn has_name(file: io.File, path: Path) -> Bool {
  io.stat(path) is some(named) and named.is_same_file(file.stat())
}
