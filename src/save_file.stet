// The file that a game is kept in. This is the only module that changes files.
//
// A save writes a draft and gives it the file's name in one step, so the file is always whole. The
// lock that keeps other programs out is on the file itself, and each draft is locked before it
// takes the name. With `io.save` there would be a moment after each save when the game was free for
// the taking.
//
// There are two ways to take the name, and each has its own kind of draft:
// - A first save, in first_save.stet, needs the name to be free. It uses the system's kind of
//   draft, whose rename can refuse to replace anything, and which makes two programs that want one
//   name take turns.
// - A later save, in later_save.stet, swaps its draft with the file. It has to name its own, since
//   a swap needs two names. Nor could it let the system clear up its drafts, because after a swap
//   somebody else's file may have the draft's name.
import file_details
import file_trees
import io
import system { FsError, Stat }
import tasks
import unix { FileControl }
import ./draft_name

part first_save, later_save

pub type SaveFile {
  pub readonly name: Text,  // as the player gave it
  path: Path,
  held: io.File,                    // open and locked
  pub readonly contents: List<u8>,  // as this program last read or wrote them
  is_name_synced: Bool = false,
  may_have_drafts: Bool = true,
}

// Fails if anything has that name already.
pub fn SaveFile.create(name: Str, contents: [u8]) -> SaveFile fails io.Error {
  path = system.any_path(name)
  SaveFile { name, path, held: publish(path, contents), contents }
}

// Returns none, without reading the rest, if the file doesn't begin with `header`.
pub fn SaveFile.open(name: Str, given: Path, header: [u8]) -> SaveFile? fails io.Error {
  path = file_details.resolve_link(given)  // A save replaces the file, and not a link to it.
  held = hold(path)
  if held.read_exact(0, header.size) is not some(start) or start != header { return none }
  contents = held.read_all()
  SaveFile { name, path, held, contents }
}

// Says whether this is the file's name, however it's spelled. If either can't be looked up, it's
// taken as a new name, so that a game can always leave a broken disk. `create` replaces nothing.
pub fn SaveFile.is_called(self, name: Str) -> Bool {
  io.is_same_file(@path, system.any_path(name)) catch _ { false }
}

// If this succeeds, the file has these contents, even if it had been removed.
pub fn SaveFile.write(edit self, contents: [u8]) fails io.Error {
  // Nothing is replaced unless it was just read, and was this game as it was last saved.
  claim before SaveFile.replace(_, _, _) {
    last io.File.read_all returned seen and seen == (old self).contents
  }

  claim if succeeds { @contents == contents }

  found = io.stat_no_follow(@path)
  if found is some(stat) { @recognize(stat) }
  if @may_have_drafts { @tidy() }
  if found is none {
    @adopt(publish(@path, contents), contents)
  } else if found is some(stat) and contents != @contents {
    @replace(stat, contents) catch e {
      @tidy()
      fail e
    }
  }

  if not @is_name_synced {
    io.sync_parent(@path)
    @is_name_synced = true
  }
}

// Takes this as the game's file, now that it has the name, and lets go of the one before it.
fn SaveFile.adopt(edit self, take file: io.File, contents: [u8]) {
  @held = file
  @contents = contents
  @is_name_synced = false
}

// Fails unless what has the file's name is this game as it was last saved. An exact copy will do,
// as when a folder has been moved to another disk and back, unless another program has it open.
fn SaveFile.recognize(edit self, found: Stat) fails io.Error {
  if found.kind != :file or found.size != @contents.size { fail io.error(@path, :exists) }
  if not found.is_same_file(@held.stat()) { @held = hold(@path) }
  if @held.read_all() != @contents { fail io.error(@path, :exists) }
}

// Opens and locks a file, or fails with `busy` if another program is playing it.
fn hold(path: Path) -> io.File fails io.Error {
  // A lock needs more than `io.open` allows, and `:manage` works even if the file is read-only.
  file = match Disk.open(:path(path), :manage, :default) {
    :ok(handle) => io.File.of(handle, path.display())
    :failed(reason) => fail io.error(path, reason)
  }

  opened = file.stat()
  if opened.kind != :file {
    fail io.error(path, if opened.kind == :folder { :is_folder } else { :not_file })
  }

  file.lock(wait: 0s)

  // That program lets go of a file once a save has replaced it.
  if not is_file(io.stat_no_follow(path), opened) { fail io.error(path, :busy) }
  file
}

// Says whether what was found under a name is this very file.
fn is_file(found: Stat?, file: Stat) -> Bool { found is some(stat) and stat.is_same_file(file) }

// Handles an error from giving `file` a name. On a failing disk, a rename or a swap that reports an
// error may still have happened, and then it counts as done.
fn fail_unless_named(folder: io.Folder, name: Str, file: Stat, reason: FsError) fails io.Error {
  if not is_file(folder.stat(name), file) { fail folder.error(name, reason) }
}

// Makes a draft of either kind ready to take the file's name.
fn fill(draft: io.File, contents: [u8]) fails io.Error {
  claim before io.File.sync(_) { io.File.add returned _ }

  draft.lock(wait: 0s)
  draft.add(contents)
  draft.sync()
}

// Removes what failed or killed saves have left. If it can't, the next save tries again.
fn SaveFile.tidy(edit self) {
  @may_have_drafts = false
  file_details.with_parent(@path, (folder, name) => remove_drafts(folder, name)) catch _ {
    @may_have_drafts = true
  }
}

fn remove_drafts(folder: io.Folder, name: Str) fails io.Error {
  entries = folder.list_names()
  remove_later_drafts(folder, name, entries)
  remove_first_draft(folder, name, entries)
}

// Why a call failed, in words for the player.
pub fn explain(error: io.Error) -> Text {
  match error.reason {
    :exists => "something else is already there"
    :busy => "another running program has it open"
    else => "{error.reason}"
  }
}
