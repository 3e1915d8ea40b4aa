// A save file that one running game has to itself.
//
// The lock is on the file and not on a name beside it, so it holds through a link, leaves nothing
// behind and ends with the process. A save replaces the file, so the new one is locked before it
// gets the name.
import file_details
import io
import system { Disk, FsError }
import unix { FileControl }
import ./draft { Draft, read_at_most }
import ./play_state { PlayState }
import ./save

pub type SaveFile {
  pub readonly path: Path,
  // the file that had that path when this game last looked
  locked: io.File? = none,
  // the save that this game last read or wrote
  last_save: List<u8> = [],
  // that save as this version would write it
  last_save_in_new_format: List<u8> = [],
}

// How much of this game's last save is in the file. Any other contents stop the game.
type Condition = missing | cut_to(Size) | whole

pub type Problem = in_use | changed | flawed(save.Flaw) | unopened(FsError) | unsaved(FsError)

pub data Failure { path: Text, problem: Problem }

pub Failure is Shown {
  fn text(self) -> LogLine {
    match @problem {
      :in_use => "{@path}: another game is using it"
      :changed => "{@path}: something else has changed it"
      :flawed(flaw) => "{@path}: {flaw.message}"
      :unopened(reason) => "{@path}: can't open it: {reason}"
      :unsaved(reason) => "{@path}: can't save it: {reason}"
    }
  }
}

pub fn SaveFile.new(take path: Path) -> SaveFile { SaveFile { path } }

fn SaveFile.failure(self, problem: Problem) -> Failure {
  Failure { path: @path.display(), problem }
}

// Locks the file and returns what it holds, or none if there's no file yet.
pub fn SaveFile.open(edit self) -> PlayState? {
  {
    found = try io.stat(@path)
    if found.kind is not :file { fail @failure(:flawed(:not_whole)) }
    file = io.open_to_write(@path, create: false)
    file.lock(0s)

    // A running game gives up its old file's lock each time that it saves.
    if not has_name(file, @path) { fail @failure(:in_use) }

    // Some other file may be huge, so it isn't read to its end.
    if file.read_exact(0, save.signature.size) == copy save.signature.bytes {
      @last_save = file.read_all()
    }

    @locked = file
  } catch io.Error(e) {
    fail @failure(if e.reason is :busy { :in_use } else { :unopened(e.reason) })
  }

  state = save.decode(@last_save) catch flaw { fail @failure(:flawed(flaw)) }

  // An older save spells the same game with other bytes, which mustn't count as a change.
  @last_save_in_new_format = save.encode(state)
  state
}

// If the state hasn't changed, this doesn't even look at the file.
pub fn SaveFile.save_if_changed(edit self, state: PlayState) {
  new_save = save.encode(state)
  if new_save != @last_save_in_new_format { @write_until_confirmed(new_save) }
}

// Looks at the file even if the state hasn't changed, and makes it again if it's missing or cut.
pub fn SaveFile.ensure_saved(edit self, state: PlayState) {
  claim if succeeds { SaveFile.write_until_confirmed returned _ }

  @write_until_confirmed(save.encode(state))
}

// Writes until the file is seen to hold the new save, since it may be changed while the disk syncs.
fn SaveFile.write_until_confirmed(edit self, new_save: [u8]) {
  claim if succeeds {
    @last_save_in_new_format == new_save and last SaveFile.inspect returned :whole
  }

  {
    loop {
      condition = @inspect()
      if condition == :whole and @last_save_in_new_format == new_save { return }
      @write_once(new_save, condition)
    }
  } catch e {
    fail match e {
      Failure(failure) => failure
      io.Error(error) => @failure(:unsaved(error.reason))
      FsError(reason) => @failure(:unsaved(reason))
    }
  }
}

// Writes the new save, or does nothing if the file is no longer in the `expected` condition.
fn SaveFile.write_once(edit self, new_save: [u8], expected: Condition) {
  claim before Disk.publish(_, _, _) { is_ready(new_save, expected) }
  claim before FileControl.swap_in(_, _, _, _) { is_ready(new_save, expected) }

  target = file_details.resolve_link(@path)
  draft = Draft(target, if expected == :missing { :nothing } else { :writable })
  has_taken_name = {
    draft.fill(new_save)
    @inspect() == expected and @give_name_to(draft, expected)
  } catch e {
    draft.discard()
    fail e
  }

  if has_taken_name {
    @locked = draft.into_file()
    @last_save = new_save
    @last_save_in_new_format = new_save
  } else {
    draft.discard()
  }

  // Names that were traded back have to reach the disk too.
  io.sync_parent(target)
}

// Whether the draft is locked and on the disk, and the file has been found unchanged since then.
spec fn is_ready(new_save: [u8], expected: Condition) -> Bool {
  io.File.lock(shared: false) returned _
    and io.File.add(_, new_save) returned _
    and io.File.sync returned _
    and after io.File.sync(_) returned _ { SaveFile.inspect returned expected }
}

// Returns false if the file has changed since `inspect` found it in that condition.
fn SaveFile.give_name_to(self, draft: Draft, condition: Condition) -> Bool {
  proved require (@locked is none) == (condition == :missing)

  previous = @locked else return draft.take_name_by_renaming()
  size = if condition is :cut_to(remaining) { remaining } else { @last_save.size }
  draft.take_name_by_trading(previous, @last_save[..size])
}

// Looks at the file that has the path now, and leaves it locked. Fails if it holds anything but
// this game's last save, whole or cut short, or if another game has opened it.
fn SaveFile.inspect(edit self) -> Condition {
  claim if succeeds { (@locked is none) == (result == :missing) }

  loop {
    if @locked is some(file) and has_name(file, @path) { return @condition_of(file) }
    newcomer = file_details.open_regular_file(@path) catch e {
      if e.reason is :is_folder | :not_file { fail @failure(:changed) }
      if e.reason is not :missing { fail e }
      @locked = none
      return :missing
    }

    // It's read first, so that another game's save is never locked. A shared lock keeps games out
    // too, and can be had on a file that's read-only.
    _ = @condition_of(newcomer)
    newcomer.lock(0s, shared: true) catch io.Error { reason: :busy, .. } { fail @failure(:in_use) }
    @locked = newcomer
  }
}

// Fails unless the file holds this game's last save, whole or cut short.
fn SaveFile.condition_of(self, file: io.File) -> Condition {
  claim never uses files except [files.read]
  claim every held: List<u8> {
    if succeeds and io.holds(file.name, held) {
      @last_save.starts_with(held)
        and result == if held == @last_save { :whole } else { :cut_to(held.size) }
    }
  }

  found = read_at_most(file, @last_save.size) else fail @failure(:changed)
  if not @last_save.starts_with(found) { fail @failure(:changed) }
  if found.size == @last_save.size { :whole } else { :cut_to(found.size) }
}

fn has_name(file: io.File, path: Path) -> Bool {
  io.stat(path) is some(named) and named.is_same_file(file.stat())
}
