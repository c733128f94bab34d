// The hidden names that a later save's draft has, beside the game's file. There are two in turn:
//
//     .puppy-FILE-RANDOM            while it's being written
//     .puppy-FILE-RANDOM-OLD-NEW    once it's ready to be swapped in
//
// FILE is a checksum of the file's name, which may itself be too long to add to. It and RANDOM have
// 16 hex digits each. OLD marks the game's file and NEW the draft, each as INODE.SIZE.
//
// A kill just after the swap could leave somebody else's file under the second name. The marks tell
// it from the game's own two files, which are all that a later save may clear up.
import crc
import system { Stat }

pub fn unfinished(file_name: Str) -> Text {
  "{prefix(file_name)}{Random.below(Int.max_value()).hex(16)}"
}

pub fn ready(unfinished_name: Str, game_file: Stat, draft: Stat) -> Text {
  "{unfinished_name}-{mark(game_file)}-{mark(draft)}"
}

// A draft's name, taken apart. An unfinished draft's has no marks.
pub data Parsed { name: Text, marks: List<Text> }

// Picks out the names of this file's drafts from a folder's entries.
pub fn find_all(entries: [Text], file_name: Str) -> List<Parsed> {
  start = prefix(file_name)
  entries.filter_map(entry => {
    fields = (try entry.strip_prefix(start)).split('-').list()
    Parsed { name: entry, marks: fields[1..].map(field => copy field) }
  })
}

pub fn mark(file: Stat) -> Text { "{file.inode}.{file.size}" }

fn prefix(file_name: Str) -> Text { ".puppy-{crc.crc64(0, file_name).hex(16)}-" }
