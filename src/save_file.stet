// The file that a game is kept in. This is the only module that changes files.
//
// A save writes a draft and renames it, so the file is always whole. The lock that keeps other
// programs out is on the file itself, and each draft is locked before it takes the name. With
// `io.save` there would be a moment after each save when the game was free for the taking.
import file_details
import io
import system { Overwrite, Stat }
import tasks

pub type SaveFile {
  pub readonly name: Text,  // as the player gave it
  path: Path,
  held: io.File,                    // open and locked
  pub readonly contents: List<u8>,  // as this program last read or wrote them
  is_name_synced: Bool = false,
}

// Fails if anything has that name already.
pub fn SaveFile.create(name: Str, contents: [u8]) -> SaveFile fails io.Error {
  path = system.any_path(name)
  SaveFile { name, path, held: publish(path, contents, replacing: none), contents }
}

// Returns none, without reading the rest, if the file doesn't begin with `header`.
pub fn SaveFile.open(name: Str, given: Path, header: [u8]) -> SaveFile? fails io.Error {
  path = file_details.resolve_link(given)  // A save replaces the file, and not a link to it.
  held = hold(path)
  if held.read_exact(0, header.size) is not some(start) or start != header { return none }
  contents = held.read_all()
  SaveFile { name, path, held, contents }
}

// Says whether this is the file's name, however it's spelled. If either can't be looked up, it's
// taken as a new name, so that a game can always leave a broken disk. `create` replaces nothing.
pub fn SaveFile.is_called(self, name: Str) -> Bool {
  io.is_same_file(@path, system.any_path(name)) catch _ { false }
}

// If this succeeds, the file has these contents, even if it had been removed.
pub fn SaveFile.write(edit self, contents: [u8]) fails io.Error {
  // Nothing is replaced unless it was just read, and was this game as it was last saved.
  claim before publish(_, _, replacing) {
    replacing is none or (last io.File.read_all returned seen and seen == (old self).contents)
  }

  claim if succeeds { @contents == contents }

  found = io.stat_no_follow(@path)
  if found is some(stat) { @recognize(stat) }
  if found is none or contents != @contents {
    @held = publish(@path, contents, replacing: found)
    @contents = contents
    @is_name_synced = false
  }

  if not @is_name_synced {
    io.sync_parent(@path)
    @is_name_synced = true
  }
}

// Fails unless what has the file's name is this game as it was last saved. An exact copy will do,
// as when a folder has been moved to another disk and back, unless another program has it open.
fn SaveFile.recognize(edit self, found: Stat) fails io.Error {
  if found.kind != :file or found.size != @contents.size { fail io.error(@path, :exists) }
  if not found.is_same_file(@held.stat()) { @held = hold(@path) }
  if @held.read_all() != @contents { fail io.error(@path, :exists) }
}

// Opens and locks a file, or fails with `busy` if another program is playing it.
fn hold(path: Path) -> io.File fails io.Error {
  // A lock needs more than `io.open` allows, and `:manage` works even if the file is read-only.
  file = match Disk.open(:path(path), :manage, :default) {
    :ok(handle) => io.File.of(handle, path.display())
    :failed(reason) => fail io.error(path, reason)
  }

  kind = file.stat().kind
  if kind != :file {
    fail io.error(path, if kind == :folder { :is_folder } else { :not_file })
  }

  file.lock(wait: 0s)

  // That program lets go of a file once a save has replaced it.
  if not has_name(file, path) { fail io.error(path, :busy) }
  file
}

fn has_name(file: io.File, path: Path) -> Bool fails io.Error {
  io.stat_no_follow(path) is some(found) and found.is_same_file(file.stat())
}

// Puts a new file at `path`, as long as what's there is still `replacing`, and returns it locked.
fn publish(path: Path, contents: [u8], replacing: Stat?) -> io.File fails io.Error {
  file_details.with_parent(path, (folder, name) => {
    draft = new_draft(folder, name, if replacing is none { :nothing } else { :writable })
    fill_and_rename(draft, path, contents, replacing) catch e {
      _ = Disk.unlink(draft.handle)  // If this fails too, the next save removes the draft.
      fail e
    }

    draft
  })
}

// Another program that tries to create a file of this name keeps drafts out until it's refused.
fn new_draft(folder: io.Folder, name: Str, overwrite: Overwrite) -> io.File fails io.Error {
  for _ in 0..200 {
    match Disk.draft(folder.handle, system.raw_name_bytes(name), overwrite, none) {
      :ok(handle) => return io.File.of(handle, name)
      :failed(:busy) => _ = tasks.sleep(10ms)
      :failed(reason) => fail folder.error(name, reason)
    }
  }

  fail folder.error(name, :busy)
}

fn fill_and_rename(draft: io.File, path: Path, contents: [u8], replacing: Stat?) fails io.Error {
  // A draft takes the file's name only once it's locked, written in full and on the disk.
  claim before Disk.publish(_, _, _) {
    io.File.lock returned _ and io.File.add(data: contents) returned _ and io.File.sync returned _
  }

  claim before io.File.sync(_) { io.File.add returned _ }

  draft.lock(wait: 0s)
  draft.add(contents)
  draft.sync()

  // A sync is slow enough for something else to arrive meanwhile.
  if io.stat_no_follow(path) != replacing { fail io.error(path, :exists) }
  outcome = Disk.publish(draft.handle, even_if_canceled: true, stays_open: true)

  // On a failing disk, a rename that reports an error may still have happened.
  if outcome is not :done and not has_name(draft, path) {
    fail io.error(path, if outcome is :failed(reason) { reason } else { :other })
  }
}

// Why a call failed, in words for the player.
pub fn explain(error: io.Error) -> Text {
  match error.reason {
    :exists => "something else is already there"
    :busy => "another running program has it open"
    else => "{error.reason}"
  }
}
