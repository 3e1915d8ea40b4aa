// A hidden file that's filled beside a save file, and then takes its name.
//
// It's locked before it gets the name. `io.save` can't do that, which is why this module uses the
// ports itself.
import io
import system { Disk, FsError, OpenFile, Overwrite }
import tasks
import unix { FileInfo }

pub type Draft { folder: OpenFile, name: List<u8>, file: io.File }

pub fn Draft.new(target: Path, overwrite: Overwrite) -> Draft {
  if target.display().ends_with("/") { fail FsError.is_folder }
  name = target.name() else fail FsError.invalid
  folder = match FileInfo.open_parent(target, :manage) {
    :ok(opened) => opened
    :failed(reason) => fail reason
  }

  file = io.File.of(create(folder, name.bytes, overwrite), target.display())
  Draft { folder, name: name.bytes, file }
}

// A game that found no file and is trying to make it keeps other drafts out for a moment. That
// mustn't stop the game that got there first, so this waits.
fn create(folder: OpenFile, name: [u8], overwrite: Overwrite) -> OpenFile {
  loop {
    match take Disk.draft(folder, name, overwrite, none) {
      :ok(draft) => return draft
      :failed(:busy) => if tasks.sleep(10ms) is not :woke { fail FsError.canceled }
      :failed(reason) => fail reason
    }
  }
}

pub fn Draft.fill(self, contents: [u8]) {
  @file.lock(0s)
  @file.add(contents)
  @file.sync()
}

// Takes the name in one step.
pub fn Draft.publish(self) {
  match Disk.publish(@file.handle, even_if_canceled: false, stays_open: true) {
    :done => {}
    :failed(reason) => fail reason
    :timed_out | :canceled | :malformed => fail FsError.other
  }
}

pub fn Draft.discard(self) { _ = Disk.unlink(@file.handle) }

pub fn Draft.into_file(take self) -> io.File { take @file }
