// A hidden file that's filled beside a save file, and then takes its name.
//
// It's locked before it gets the name. `io.save` can't do that, which is why this module uses the
// ports itself.
import file_details
import io
import system { Disk, FsError, OpenFile, Overwrite }
import tasks
import unix { FileControl, FileInfo }

pub type Draft { folder: OpenFile, name: List<u8>, hidden_name: List<u8>?, file: io.File }

pub fn Draft.new(target: Path, overwrite: Overwrite) -> Draft {
  if target.display().ends_with("/") { fail FsError.is_folder }
  name = target.name() else fail FsError.invalid
  folder = match FileInfo.open_parent(target, :manage) {
    :ok(opened) => opened
    :failed(reason) => fail reason
  }

  file = io.File.of(create(folder, name.bytes, overwrite), target.display())
  Draft { folder, name: name.bytes, hidden_name: name_of(file), file }
}

// Returns none if the system can't tell, as a Linux without /proc can't.
fn name_of(file: io.File) -> List<u8>? {
  :ok(path) = FileInfo.real_path_of(file.handle) else return none
  system.encode_file_name(try path.cut_last('/').1)
}

// A game that found no file and is trying to make it keeps other drafts out for a moment. That
// mustn't stop the game that got there first, so this waits.
fn create(folder: OpenFile, name: [u8], overwrite: Overwrite) -> OpenFile {
  loop {
    match take Disk.draft(folder, name, overwrite, none) {
      :ok(draft) => return draft
      :failed(:busy) => if tasks.sleep(10ms) is not :woke { fail FsError.canceled }
      :failed(reason) => fail reason
    }
  }
}

pub fn Draft.fill(self, contents: [u8]) {
  @file.lock(0s)
  @file.add(contents)
  @file.sync()
}

// Takes the name in one step. Returns false if the name had to be free, and isn't.
pub fn Draft.take_name_by_renaming(self) -> Bool {
  match Disk.publish(@file.handle, even_if_canceled: false, stays_open: true) {
    :done => true
    :failed(:exists) => false
    :failed(reason) => fail reason
    :timed_out | :canceled | :malformed => fail FsError.other
  }
}

// Takes the name from `previous`, or returns false if that has lost it or doesn't hold `expected`.
//
// A rename would destroy whatever had arrived since the last look. So the two files trade names,
// and trade back if the wrong thing was displaced. Only a system that can't do that gets a rename.
pub fn Draft.take_name_by_trading(self, previous: io.File, expected: [u8]) -> Bool {
  claim before FileControl.remove_in(_, removed) {
    last Draft.has_displaced(_, removed, _, expected) returned true
  }

  hidden = @hidden_name else return @take_name_by_renaming()
  match FileControl.swap_in(@folder, hidden, @folder, @name) {
    :done => {}
    :unsupported => return @take_name_by_renaming()
    :failed(:missing) => return false
    :failed(reason) => fail reason
  }

  is_expected = @has_displaced(hidden, previous, expected) catch e {
    @trade_back(hidden)
    fail e
  }

  // If the removal fails, the next save does it.
  if is_expected { _ = FileControl.remove_in(@folder, hidden) } else { @trade_back(hidden) }
  is_expected
}

fn Draft.has_displaced(self, hidden: [u8], previous: io.File, expected: [u8]) -> Bool {
  displaced = match FileInfo.stat(@folder.entry(hidden), follow: false) {
    :ok(metadata) => metadata
    :failed(reason) => fail reason
  }

  displaced.is_same_file(file_details.metadata_of(previous))
    and read_at_most(previous, expected.size) is some(found)
    and found == expected
}

fn Draft.trade_back(self, hidden: [u8]) {
  match FileControl.swap_in(@folder, hidden, @folder, @name) {
    :done => {}
    :unsupported => fail FsError.unsupported
    :failed(reason) => fail reason
  }
}

pub fn Draft.discard(self) { _ = Disk.unlink(@file.handle) }

pub fn Draft.into_file(take self) -> io.File { take @file }

// Reads the whole file. Returns none if it has more than `max_bytes`, or won't stop changing.
pub fn read_at_most(file: io.File, max_bytes: Size) -> List<u8>? {
  file.read_all(max_bytes) catch e {
    if e.reason is :too_large | :changed { return none }
    fail e
  }
}
