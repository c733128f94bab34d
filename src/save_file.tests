import file_changes
import system { FakeDisk }

with Fs, Disk, FileInfo, FileControl = FakeDisk.new()

test "a file holds the latest save, and nothing is left beside it" {
  var file = SaveFile.create("Pip One", "one")
  expect io.read_text("Pip One") == "one"
  file.write("two")
  file.write("three")
  expect io.read_text("Pip One") == "three" and io.list_names(".") == ["Pip One"]
}

test "a new file never takes the place of anything" {
  io.save("notes", "milk")
  io.save("empty", "")
  io.make_folders("folder")
  file_details.make_symlink("notes", "link")
  file_details.make_symlink("nothing", "broken")
  name = each("notes", "empty", "folder", "link", "broken", "./notes", "folder/../notes")
  expect SaveFile.create(name, "game") fails io.Error { reason: :exists, .. }
  expect io.list_names(".") == ["broken", "empty", "folder", "link", "notes"]
  expect io.read_text("notes") == "milk" and io.read_text("empty") == ""
}

test "a name that can't be a file's is refused, and no folder is made" {
  name = each("nowhere/p", "nowhere/", ".", "..", "/", "x".repeat(300))
  expect SaveFile.create(name, "game") fails io.Error { .. }
  expect io.list_names(".").is_empty()
}

// What happens to the file between two saves.
type Tampering = edited | replaced | linked

test "a later save leaves alone whatever has taken the file's place" {
  var file = SaveFile.create("p", "game")
  other = each("milk", "milk and eggs", "")
  match each(Tampering.all) {
    :edited => file_changes.create("p").add(other)
    :replaced => io.save("p", other)
    :linked => {
      io.save("notes", other)
      io.remove("p")
      file_details.make_symlink("notes", "p")
    }
  }

  expect file.write(each("game", "more")) fails io.Error { reason: :exists, .. }
  expect io.read_text("p") == other
  io.remove("p")
  file.write("most")
  expect io.read_text("p") == "most"
}

test "a file that was removed is made again, though the game hasn't changed" {
  var file = SaveFile.create("p", "game")
  io.remove("p")
  file.write("game")
  expect io.read_text("p") == "game"
}

test "an exact copy is still this game's file, unless another program has it open" {
  var file = SaveFile.create("p", "game")
  io.save("p", "game")
  other = hold("p")
  expect file.write("more") fails io.Error { reason: :busy, .. }
  other.close()
  file.write("more")
  expect io.read_text("p") == "more"
}

test "a save that fails leaves the last one, and no draft" {
  var file = SaveFile.create("p", "one")
  match each(0..3) {
    0 => Fs.free_bytes = 0
    1 => Fs.failing_syncs = 1
    else => file_details.chmod("p", 0o444)
  }

  expect file.write("two") fails io.Error { .. }
  expect io.read_text("p") == "one" and io.list_names(".") == ["p"]
}

test "whichever step of a save fails, the file stays locked and the next save works" {
  var file = SaveFile.create("p", "one")
  Fs.failing_changes = [Fs.changes_tried + each(0..8)]
  file.write("two") catch _ {}
  Fs.failing_changes = []
  expect hold("p") fails io.Error { reason: :busy, .. }
  file.write("three")
  Disk.restart(each(0..4))
  expect io.read_text("p") == "three"
}

test "a file is known by any spelling of its name" {
  file = SaveFile.create("p", "game")
  io.save("q", "game")
  expect file.is_called("p") and file.is_called("./p")
  expect not file.is_called("q") and not file.is_called("P") and not file.is_called("nowhere/p")
}

test "a file that's opened through a link is locked and saved where it really is" {
  io.save("p", "game one")
  file_details.make_symlink("p", "link")
  var file = SaveFile.open("link", "link", "game") else panic("it has the header")
  expect file.contents == "game one".bytes
  file.write("game two")
  expect io.read_text("p") == "game two" and file_details.link_target("link") == "p".bytes
  expect SaveFile.open("p", "p", "game") fails io.Error { reason: :busy, .. }
}

test "a read-only file opens, but not an unreadable one or a folder" {
  io.save("p", "game")
  file_details.chmod("p", 0o444)
  expect SaveFile.open("p", "p", "game") is not none
  file_details.chmod("p", 0o200)
  expect SaveFile.open("p", "p", "game") fails io.Error { reason: :denied, .. }
  expect SaveFile.open(".", ".", "game") fails io.Error { reason: :is_folder, .. }
}

test "a save keeps the file's permissions, and works with the longest name" {
  name = each("p", "x".repeat(255))
  var file = SaveFile.create(name, "one")
  file_details.chmod("./{name}", 0o640)
  file.write("two")
  expect io.read_text("./{name}") == "two" and io.list_names(".") == [name]
  expect file_details.metadata("./{name}", follow: false)?.mode == 0o640
}

test "saving works on a disk that can't swap, and leaves alone what came between saves" {
  Fs.supports_swaps = false
  Fs.supports_new_renames = each(true, false)
  Fs.supports_links = each(true, false)
  var file = SaveFile.create("p", "one")
  file.write("two")
  file.write("three")
  expect io.read_text("p") == "three" and io.list_names(".") == ["p"]
  expect hold("p") fails io.Error { reason: :busy, .. }
  io.save("p", "milk")
  expect file.write("four") fails io.Error { reason: :exists, .. }
  expect io.read_text("p") == "milk"
}

test "whichever call of a save fails, even a look, the next save works and leaves no draft" {
  Fs.supports_swaps = each(true, false)
  var file = SaveFile.create("p", "one")
  calls = each(0..=60)
  Fs.failing_calls = [calls]
  file.write("two") catch _ {}
  if calls == 60 { expect not Fs.failing_calls.is_empty() }  // So no call was left out.
  Fs.failing_calls = []
  expect hold("p") fails io.Error { reason: :busy, .. }
  file.write("three")
  expect io.read_text("p") == "three" and io.list_names(".") == ["p"]
}

// Goes as far as the swap of a save, just before which another file took the name. Returns the
// hidden name that this file then has.
fn swap_out_milk(folder: io.Folder) -> Text {
  file = SaveFile.create("p", "game one")
  hidden = copy write_draft(folder, "p", file.held.stat(), "game two").name
  io.save("p", "milk tea")
  expect exchange(folder, hidden, "p")
  hidden
}

test "a file that a kill left under a draft's name is never removed, and saving goes on" {
  folder = io.Folder.open_to_edit(".")
  hidden = swap_out_milk(folder)
  var file = SaveFile.open("p", "p", "game") else panic("it has the header")
  for contents in ["game one", "game two", "game one"] { file.write(contents) }
  expect io.read_text("p") == "game one" and folder.read_text(hidden) == "milk tea"
  expect io.list_names(".") == [hidden, "p"] and hidden.starts_with(".puppy-")
}

test "a file that was swapped out isn't lost, whatever has happened to its name since" {
  folder = io.Folder.open_to_edit(".")
  hidden = swap_out_milk(folder)
  draft = io.open("p")
  is_replaced = each(false, true)
  if is_replaced { io.save("p", "eggs") } else { io.remove("p") }
  put_back(folder, hidden, "p", draft.stat())
  remove_drafts(folder, "p")
  expect io.list_names(".").map(name => folder.read_text(name))
    == if is_replaced { ["milk tea", "eggs"] } else { ["milk tea"] }
  expect folder.exists("p")
}

test "whichever step of a save is killed, the next save removes its draft and no other file's" {
  folder = io.Folder.open_to_edit(".")
  other = SaveFile.create("q", "game")
  others_draft = copy write_draft(folder, "q", other.held.stat(), "game").name
  var killed = SaveFile.create("p", "game one")
  Fs.failing_changes = List.filled(1, each(0..8)) + List.filled(20, 0)
  killed.write("game two") catch _ {}
  Disk.kill_process()
  Fs.failing_changes = []

  var file = SaveFile.open("p", "p", "game") else panic("it has the header")
  file.write("game three")
  expect io.list_names(".") == [others_draft, "p", "q"]
}
