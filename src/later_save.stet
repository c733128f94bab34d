// Replaces the game's file with a new version.
//
// A rename would destroy whatever had just arrived under that name. So a later save swaps its draft
// with the file, and then looks at what came out. Anything but the game is swapped back.
part of save_file

// Puts a new version in place of the game's file, which was just seen as `found`.
fn SaveFile.replace(edit self, found: Stat, contents: [u8]) fails io.Error {
  // Here too, a draft takes the name only once it's locked, written in full and on the disk.
  claim before exchange(_, _, _) {
    io.File.lock returned _ and io.File.add(data: contents) returned _ and io.File.sync returned _
  }

  // The name is taken by a plain rename only on a disk that can't swap.
  claim before io.Folder.rename(_, _, _, _, _) { last exchange returned false }

  // What came out is removed only once it has been read, and was this game as it was last saved.
  claim before io.Folder.remove(_, _, _) {
    last exchange returned true
      and last is_file returned true
      and last io.File.read_all returned seen
      and seen == (old self).contents
  }

  claim if succeeds { @contents == contents }

  file_details.with_parent(copy @path, (folder, name) => {
    fail_if_read_only(folder, name)
    draft = write_draft(folder, name, found, contents)

    // A sync is slow enough for something else to arrive meanwhile, and it's best not even moved.
    if folder.stat(name) != found { fail folder.error(name, :exists) }
    if exchange(folder, draft.name, name) {
      @finish_swap(folder, name, draft, contents)
    } else {
      rename_over(folder, name, draft)
      @adopt(take draft.file, contents)
    }
  })
}

// A swap needs only the folder's permission, so it would replace a read-only file too. The file is
// opened just to see whether that fails, and nothing is written through it.
fn fail_if_read_only(folder: io.Folder, name: Str) fails io.Error {
  _ = folder.open_to_write(name, create: false, durable: false)
}

// A new version of the game that's locked and on the disk, with its hidden name.
type Draft { file: io.File, name: Text }

fn write_draft(folder: io.Folder, name: Str, found: Stat, contents: [u8]) -> Draft fails io.Error {
  unfinished = draft_name.unfinished(name)
  file = folder.create_new(unfinished, replacing: name)
  fill(file, contents)
  ready = draft_name.ready(unfinished, found, file.stat())
  folder.rename_new(unfinished, ready, durable: false)
  Draft { file, name: ready }
}

// Swaps two names in one step, or returns false if the disk can't. `io.swap` would refuse, since
// the game has its file open for writing.
fn exchange(folder: io.Folder, hidden: Str, name: Str) -> Bool fails io.Error {
  incoming = folder.stat(hidden) else fail folder.error(hidden, :missing)
  (from, to) = (system.raw_name_bytes(hidden), system.raw_name_bytes(name))
  outcome = FileControl.swap_in(folder.handle, from, folder.handle, to)
  if outcome is :failed(reason) { fail_unless_named(folder, name, incoming, reason) }
  outcome is not :unsupported
}

// For a disk that can't swap. This destroys anything that has arrived since the last look.
fn rename_over(folder: io.Folder, name: Str, draft: Draft) fails io.Error {
  folder.rename(draft.name, name, durable: false) catch e {
    fail_unless_named(folder, name, draft.file.stat(), e.reason)
  }
}

// Adopts the draft that was just swapped in, unless the swap has to be undone.
fn SaveFile.finish_swap(edit self, folder: io.Folder, name: Str, take draft: Draft, contents: [u8])
    fails io.Error {
  @is_name_synced = false
  outcome = @remove_or_put_back(folder, name, draft) catch e {
    @adopt(take draft.file, contents)  // It may still have the name, so it has to stay locked.
    fail e
  }

  match outcome {
    :removed => @adopt(take draft.file, contents)
    :put_back => {
      folder.sync()
      fail folder.error(name, :exists)
    }
  }
}

type SwappedOut = removed | put_back

// Deals with what the swap took out, which now has the draft's hidden name.
fn SaveFile.remove_or_put_back(self, folder: io.Folder, name: Str, draft: Draft) -> SwappedOut
    fails io.Error {
  if is_file(folder.stat(draft.name), @held.stat()) and @held.read_all() == @contents {
    folder.remove(draft.name, durable: false)
    return :removed
  }

  put_back(folder, draft.name, name, draft.file.stat())
  :put_back
}

// Undoes the swap that gave `draft` the name. If yet another file has taken the name since, that
// one keeps it, and the first stays hidden.
fn put_back(folder: io.Folder, hidden: Str, name: Str, draft: Stat) fails io.Error {
  var last_placed = draft
  loop {
    returning = folder.stat(hidden) else return
    is_swapped = exchange(folder, hidden, name) catch io.Error { reason: :missing, .. } { false }
    if not is_swapped { return folder.rename_new(hidden, name, durable: false) }
    if is_file(folder.stat(hidden), last_placed) { return }
    last_placed = returning
  }
}

// Leaves alone a file that has a draft's name but not one of its marks, since it's somebody else's.
fn remove_later_drafts(folder: io.Folder, name: Str, entries: [Text]) fails io.Error {
  for draft in draft_name.find_all(entries, name) {
    is_ours = draft.marks.is_empty()
      or (folder.stat(draft.name) is some(found) and draft.marks.has(draft_name.mark(found)))
    if is_ours { folder.remove(draft.name, durable: false) }
  }
}
