// The file that a game is kept in. This is the only module that changes files.
//
// A save writes a draft and gives it the file's name in one step, so the file is always whole. The
// lock that keeps other programs out is on the file itself, and each draft is locked before it
// takes the name. With `io.save` there would be a moment after each save when the game was free for
// the taking.
//
// A rename would destroy whatever had just arrived under that name. So a later save swaps its draft
// with the file, and then looks at what came out. Anything but the game is swapped back.
import file_details
import file_trees
import io
import system { FsError, Stat }
import tasks
import unix { FileControl }
import ./draft_name

pub type SaveFile {
  pub readonly name: Text,  // as the player gave it
  path: Path,
  held: io.File,                    // open and locked
  pub readonly contents: List<u8>,  // as this program last read or wrote them
  is_name_synced: Bool = false,
  may_have_drafts: Bool = true,
}

// Fails if anything has that name already.
pub fn SaveFile.create(name: Str, contents: [u8]) -> SaveFile fails io.Error {
  path = system.any_path(name)
  SaveFile { name, path, held: publish(path, contents), contents }
}

// Returns none, without reading the rest, if the file doesn't begin with `header`.
pub fn SaveFile.open(name: Str, given: Path, header: [u8]) -> SaveFile? fails io.Error {
  path = file_details.resolve_link(given)  // A save replaces the file, and not a link to it.
  held = hold(path)
  if held.read_exact(0, header.size) is not some(start) or start != header { return none }
  contents = held.read_all()
  SaveFile { name, path, held, contents }
}

// Says whether this is the file's name, however it's spelled. If either can't be looked up, it's
// taken as a new name, so that a game can always leave a broken disk. `create` replaces nothing.
pub fn SaveFile.is_called(self, name: Str) -> Bool {
  io.is_same_file(@path, system.any_path(name)) catch _ { false }
}

// If this succeeds, the file has these contents, even if it had been removed.
pub fn SaveFile.write(edit self, contents: [u8]) fails io.Error {
  // Nothing is replaced unless it was just read, and was this game as it was last saved.
  claim before SaveFile.replace(_, _, _) {
    last io.File.read_all returned seen and seen == (old self).contents
  }

  claim if succeeds { @contents == contents }

  found = io.stat_no_follow(@path)
  if found is some(stat) { @recognize(stat) }
  if @may_have_drafts { @tidy() }
  if found is none {
    @adopt(publish(@path, contents), contents)
  } else if found is some(stat) and contents != @contents {
    @replace(stat, contents) catch e {
      @tidy()
      fail e
    }
  }

  if not @is_name_synced {
    io.sync_parent(@path)
    @is_name_synced = true
  }
}

// Takes this as the game's file, now that it has the name, and lets go of the one before it.
fn SaveFile.adopt(edit self, take file: io.File, contents: [u8]) {
  @held = file
  @contents = contents
  @is_name_synced = false
}

// Fails unless what has the file's name is this game as it was last saved. An exact copy will do,
// as when a folder has been moved to another disk and back, unless another program has it open.
fn SaveFile.recognize(edit self, found: Stat) fails io.Error {
  if found.kind != :file or found.size != @contents.size { fail io.error(@path, :exists) }
  if not found.is_same_file(@held.stat()) { @held = hold(@path) }
  if @held.read_all() != @contents { fail io.error(@path, :exists) }
}

// Opens and locks a file, or fails with `busy` if another program is playing it.
fn hold(path: Path) -> io.File fails io.Error {
  // A lock needs more than `io.open` allows, and `:manage` works even if the file is read-only.
  file = match Disk.open(:path(path), :manage, :default) {
    :ok(handle) => io.File.of(handle, path.display())
    :failed(reason) => fail io.error(path, reason)
  }

  opened = file.stat()
  if opened.kind != :file {
    fail io.error(path, if opened.kind == :folder { :is_folder } else { :not_file })
  }

  file.lock(wait: 0s)

  // That program lets go of a file once a save has replaced it.
  if not is_file(io.stat_no_follow(path), opened) { fail io.error(path, :busy) }
  file
}

// Says whether what was found under a name is this very file.
fn is_file(found: Stat?, file: Stat) -> Bool { found is some(stat) and stat.is_same_file(file) }

// Handles an error from giving `file` a name. On a failing disk, a rename or a swap that reports an
// error may still have happened, and then it counts as done.
fn fail_unless_named(folder: io.Folder, name: Str, file: Stat, reason: FsError) fails io.Error {
  if not is_file(folder.stat(name), file) { fail folder.error(name, reason) }
}

// Puts a new file at `path`, unless something has that name, and returns it locked.
fn publish(path: Path, contents: [u8]) -> io.File fails io.Error {
  // It's the rename itself that refuses, so nothing can arrive after a last look.
  claim before Disk.draft(_, _, overwrite, _) { overwrite == :nothing }

  file_details.with_parent(path, (folder, name) => {
    draft = new_draft(folder, name)
    fill_and_rename(folder, name, draft, contents) catch e {
      _ = Disk.unlink(draft.handle)  // If this fails too, the next save removes the draft.
      fail e
    }

    draft
  })
}

// Another program that tries to create a file of this name keeps drafts out until it's refused.
fn new_draft(folder: io.Folder, name: Str) -> io.File fails io.Error {
  for _ in 0..200 {
    match Disk.draft(folder.handle, system.raw_name_bytes(name), :nothing, none) {
      :ok(handle) => return io.File.of(handle, name)
      :failed(:busy) => _ = tasks.sleep(10ms)
      :failed(reason) => fail folder.error(name, reason)
    }
  }

  fail folder.error(name, :busy)
}

fn fill_and_rename(folder: io.Folder, name: Str, draft: io.File, contents: [u8]) fails io.Error {
  // A draft takes the file's name only once it's locked, written in full and on the disk.
  claim before Disk.publish(_, _, _) {
    io.File.lock returned _ and io.File.add(data: contents) returned _ and io.File.sync returned _
  }

  fill(draft, contents)
  outcome = Disk.publish(draft.handle, even_if_canceled: true, stays_open: true)
  if outcome is not :done {
    reason: FsError = if outcome is :failed(given) { given } else { :other }
    fail_unless_named(folder, name, draft.stat(), reason)
  }
}

fn fill(draft: io.File, contents: [u8]) fails io.Error {
  claim before io.File.sync(_) { io.File.add returned _ }

  draft.lock(wait: 0s)
  draft.add(contents)
  draft.sync()
}

// Puts a new version in place of the game's file, which was just seen as `found`.
fn SaveFile.replace(edit self, found: Stat, contents: [u8]) fails io.Error {
  // Here too, a draft takes the name only once it's locked, written in full and on the disk.
  claim before exchange(_, _, _) {
    io.File.lock returned _ and io.File.add(data: contents) returned _ and io.File.sync returned _
  }

  // The name is taken by a plain rename only on a disk that can't swap.
  claim before io.Folder.rename(_, _, _, _, _) { last exchange returned false }

  // What came out is removed only once it has been read, and was this game as it was last saved.
  claim before io.Folder.remove(_, _, _) {
    last exchange returned true
      and last is_file returned true
      and last io.File.read_all returned seen
      and seen == (old self).contents
  }

  claim if succeeds { @contents == contents }

  file_details.with_parent(copy @path, (folder, name) => {
    fail_if_read_only(folder, name)
    draft = write_draft(folder, name, found, contents)

    // A sync is slow enough for something else to arrive meanwhile, and it's best not even moved.
    if folder.stat(name) != found { fail folder.error(name, :exists) }
    if exchange(folder, draft.name, name) {
      @finish_swap(folder, name, draft, contents)
    } else {
      rename_over(folder, name, draft)
      @adopt(take draft.file, contents)
    }
  })
}

// Adopts the draft that was just swapped in, unless the swap has to be undone.
fn SaveFile.finish_swap(edit self, folder: io.Folder, name: Str, take draft: Draft, contents: [u8])
    fails io.Error {
  @is_name_synced = false
  outcome = @remove_or_put_back(folder, name, draft) catch e {
    @adopt(take draft.file, contents)  // It may still have the name, so it has to stay locked.
    fail e
  }

  match outcome {
    :removed => @adopt(take draft.file, contents)
    :put_back => {
      folder.sync()
      fail folder.error(name, :exists)
    }
  }
}

type SwappedOut = removed | put_back

// Deals with what the swap took out, which now has the draft's hidden name.
fn SaveFile.remove_or_put_back(self, folder: io.Folder, name: Str, draft: Draft) -> SwappedOut
    fails io.Error {
  if is_file(folder.stat(draft.name), @held.stat()) and @held.read_all() == @contents {
    folder.remove(draft.name, durable: false)
    return :removed
  }

  put_back(folder, draft.name, name, draft.file.stat())
  :put_back
}

// For a disk that can't swap. This destroys anything that has arrived since the last look.
fn rename_over(folder: io.Folder, name: Str, draft: Draft) fails io.Error {
  folder.rename(draft.name, name, durable: false) catch e {
    fail_unless_named(folder, name, draft.file.stat(), e.reason)
  }
}

// A swap needs only the folder's permission, so it would replace a read-only file too. The file is
// opened just to see whether that fails, and nothing is written through it.
fn fail_if_read_only(folder: io.Folder, name: Str) fails io.Error {
  _ = folder.open_to_write(name, create: false, durable: false)
}

// Swaps two names in one step, or returns false if the disk can't. `io.swap` would refuse, since
// the game has its file open for writing.
fn exchange(folder: io.Folder, hidden: Str, name: Str) -> Bool fails io.Error {
  incoming = folder.stat(hidden) else fail folder.error(hidden, :missing)
  (from, to) = (system.raw_name_bytes(hidden), system.raw_name_bytes(name))
  outcome = FileControl.swap_in(folder.handle, from, folder.handle, to)
  if outcome is :failed(reason) { fail_unless_named(folder, name, incoming, reason) }
  outcome is not :unsupported
}

// Undoes the swap that gave `draft` the name. If yet another file has taken the name since, that
// one keeps it, and the first stays hidden.
fn put_back(folder: io.Folder, hidden: Str, name: Str, draft: Stat) fails io.Error {
  var last_placed = draft
  loop {
    returning = folder.stat(hidden) else return
    is_swapped = exchange(folder, hidden, name) catch io.Error { reason: :missing, .. } { false }
    if not is_swapped { return folder.rename_new(hidden, name, durable: false) }
    if is_file(folder.stat(hidden), last_placed) { return }
    last_placed = returning
  }
}

// A new version of the game, which is locked and on the disk, and the hidden name that it was
// given.
type Draft { file: io.File, name: Text }

fn write_draft(folder: io.Folder, name: Str, found: Stat, contents: [u8]) -> Draft fails io.Error {
  unfinished = draft_name.unfinished(name)
  file = folder.create_new(unfinished, replacing: name)
  fill(file, contents)
  ready = draft_name.ready(unfinished, found, file.stat())
  folder.rename_new(unfinished, ready, durable: false)
  Draft { file, name: ready }
}

// Removes what failed or killed saves have left. If it can't, the next save tries again.
fn SaveFile.tidy(edit self) {
  @may_have_drafts = false
  file_details.with_parent(@path, (folder, name) => remove_drafts(folder, name)) catch _ {
    @may_have_drafts = true
  }
}

fn remove_drafts(folder: io.Folder, name: Str) fails io.Error {
  entries = folder.list_names()
  for draft in draft_name.find_all(entries, name) {
    is_ours = draft.marks.is_empty()
      or (folder.stat(draft.name) is some(found) and draft.marks.has(draft_name.mark(found)))
    if is_ours { folder.remove(draft.name, durable: false) }
  }

  // A draft from `Disk.draft` is removed by starting another.
  if entries.any(entry => file_trees.is_unfinished(entry))
      and Disk.draft(folder.handle, system.raw_name_bytes(name), :any_file, none) is :ok(draft) {
    _ = Disk.unlink(draft)
  }
}

// Why a call failed, in words for the player.
pub fn explain(error: io.Error) -> Text {
  match error.reason {
    :exists => "something else is already there"
    :busy => "another running program has it open"
    else => "{error.reason}"
  }
}
