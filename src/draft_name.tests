import system { FileTime }

fn file_with(inode: Int, size: Int) -> Stat {
  Stat {
    kind: :file,
    size,
    modified: FileTime { seconds: 0, subsecond_nanos: 0 },
    device: 1,
    inode,
  }
}

// A draft may have been left by an earlier version, so the form mustn't change.
test "a draft's names have the form that's written down" {
  start = ".puppy-fdb769f17cf11223-"
  expect unfinished("p").strip_prefix(start)?.size == 16
  expect ready("{start}0123456789abcdef", file_with(7, 1500), file_with(8, 1600))
    == "{start}0123456789abcdef-7.1500-8.1600"
}

test "the marks are read back from a draft's name, but only for its own file" (
  file_name: Text,
  inodes: [Size; 2],
  sizes: [Size; 2],
) {
  (game_file, draft) = (file_with(inodes[0], sizes[0]), file_with(inodes[1], sizes[1]))
  first = unfinished(file_name)
  second = ready(first, game_file, draft)
  expect find_all([first, file_name, unfinished("{file_name}2"), second], file_name) == [
    Parsed { name: first, marks: [] },
    Parsed { name: second, marks: [mark(game_file), mark(draft)] },
  ]
}
