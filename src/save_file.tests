import file_changes
import system { FakeDisk }

with Fs, Disk, FileInfo, FileControl = FakeDisk.new()

test "a file holds the latest save, and nothing is left beside it" {
  var file = SaveFile.create("Pip One", "one")
  expect io.read_text("Pip One") == "one"
  file.write("two")
  file.write("three")
  expect io.read_text("Pip One") == "three" and io.list_names(".") == ["Pip One"]
}

test "a new file never takes the place of anything" {
  io.save("notes", "milk")
  io.save("empty", "")
  io.make_folders("folder")
  file_details.make_symlink("notes", "link")
  file_details.make_symlink("nothing", "broken")
  name = each("notes", "empty", "folder", "link", "broken", "./notes", "folder/../notes")
  expect SaveFile.create(name, "game") fails io.Error { reason: :exists, .. }
  expect io.list_names(".") == ["broken", "empty", "folder", "link", "notes"]
  expect io.read_text("notes") == "milk" and io.read_text("empty") == ""
}

test "a name that can't be a file's is refused, and no folder is made" {
  name = each("nowhere/p", "nowhere/", ".", "..", "/", "x".repeat(300))
  expect SaveFile.create(name, "game") fails io.Error { .. }
  expect io.list_names(".").is_empty()
}

type Intrusion = edited | replaced | linked

test "a later save leaves alone whatever has taken the file's place" {
  var file = SaveFile.create("p", "game")
  other = each("milk", "milk and eggs", "")
  match each(Intrusion.all) {
    :edited => file_changes.create("p").add(other)
    :replaced => io.save("p", other)
    :linked => {
      io.save("notes", other)
      io.remove("p")
      file_details.make_symlink("notes", "p")
    }
  }

  expect file.write(each("game", "more")) fails io.Error { reason: :exists, .. }
  expect io.read_text("p") == other
  io.remove("p")
  file.write("most")
  expect io.read_text("p") == "most"
}

test "a file that was removed is made again, though the game hasn't changed" {
  var file = SaveFile.create("p", "game")
  io.remove("p")
  file.write("game")
  expect io.read_text("p") == "game"
}

test "an exact copy is still this game's file, unless another program has it open" {
  var file = SaveFile.create("p", "game")
  io.save("p", "game")
  other = hold("p")
  expect file.write("more") fails io.Error { reason: :busy, .. }
  other.close()
  file.write("more")
  expect io.read_text("p") == "more"
}

test "a save that fails leaves the last one, and no draft" {
  var file = SaveFile.create("p", "one")
  match each(0..3) {
    0 => Fs.free_bytes = 0
    1 => Fs.failing_syncs = 1
    else => file_details.chmod("p", 0o444)
  }

  expect file.write("two") fails io.Error { .. }
  expect io.read_text("p") == "one" and io.list_names(".") == ["p"]
}

test "whichever step of a save fails, the file stays locked and the next save works" {
  var file = SaveFile.create("p", "one")
  Fs.failing_changes = [Fs.changes_tried + each(0..8)]
  file.write("two") catch _ {}
  Fs.failing_changes = []
  expect hold("p") fails io.Error { reason: :busy, .. }
  file.write("three")
  Disk.restart(each(0..4))
  expect io.read_text("p") == "three"
}

test "a file is known by any spelling of its name" {
  file = SaveFile.create("p", "game")
  io.save("q", "game")
  expect file.is_called("p") and file.is_called("./p")
  expect not file.is_called("q") and not file.is_called("P") and not file.is_called("nowhere/p")
}

test "a file that's opened through a link is locked and saved where it really is" {
  io.save("p", "game one")
  file_details.make_symlink("p", "link")
  var file = SaveFile.open("link", "link", "game") else panic("it has the header")
  expect file.contents == "game one".bytes
  file.write("game two")
  expect io.read_text("p") == "game two" and file_details.link_target("link") == "p".bytes
  expect SaveFile.open("p", "p", "game") fails io.Error { reason: :busy, .. }
}

test "a read-only file opens, but not an unreadable one or a folder" {
  io.save("p", "game")
  file_details.chmod("p", 0o444)
  expect SaveFile.open("p", "p", "game") is not none
  file_details.chmod("p", 0o200)
  expect SaveFile.open("p", "p", "game") fails io.Error { reason: :denied, .. }
  expect SaveFile.open(".", ".", "game") fails io.Error { reason: :is_folder, .. }
}
