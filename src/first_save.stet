// Makes the file while nothing has its name: for `save FILE`, or again if it has been removed.
part of save_file

// Puts a new file at `path`, unless something has that name, and returns it locked.
fn publish(path: Path, contents: [u8]) -> io.File fails io.Error {
  // It's the rename itself that refuses, so nothing can arrive after a last look.
  claim before Disk.draft(_, _, overwrite, _) { overwrite == :nothing }

  file_details.with_parent(path, (folder, name) => {
    draft = start_draft(folder, name)
    fill_and_rename(folder, name, draft, contents) catch e {
      _ = Disk.unlink(draft.handle)  // If this fails too, the next save removes the draft.
      fail e
    }

    draft
  })
}

// Another program that tries to create a file of this name keeps drafts out until it's refused.
fn start_draft(folder: io.Folder, name: Str) -> io.File fails io.Error {
  for _ in 0..200 {
    match Disk.draft(folder.handle, system.raw_name_bytes(name), :nothing, none) {
      :ok(handle) => return io.File.of(handle, name)
      :failed(:busy) => _ = tasks.sleep(10ms)
      :failed(reason) => fail folder.error(name, reason)
    }
  }

  fail folder.error(name, :busy)
}

fn fill_and_rename(folder: io.Folder, name: Str, draft: io.File, contents: [u8]) fails io.Error {
  // A draft takes the file's name only once it's locked, written in full and on the disk.
  claim before Disk.publish(_, _, _) {
    io.File.lock returned _ and io.File.add(data: contents) returned _ and io.File.sync returned _
  }

  fill(draft, contents)
  outcome = Disk.publish(draft.handle, even_if_canceled: true, stays_open: true)
  if outcome is not :done {
    reason: FsError = if outcome is :failed(given) { given } else { :other }
    fail_unless_named(folder, name, draft.stat(), reason)
  }
}

// The system removes a draft that a kill left whenever another is started for that name.
fn remove_first_draft(folder: io.Folder, name: Str, entries: [Text]) {
  if entries.any(entry => file_trees.is_unfinished(entry))
      and Disk.draft(folder.handle, system.raw_name_bytes(name), :any_file, none) is :ok(draft) {
    _ = Disk.unlink(draft)
  }
}
