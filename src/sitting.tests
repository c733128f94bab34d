import file_details
import system { FakeDisk }

with Fs, Disk, FileInfo, FileControl = FakeDisk.new()

fn text_of(paragraph: Paragraph) -> Text {
  :prose(text) | :verbatim(text) = paragraph
  text
}

// Plays the lines, and returns the last reply.
fn Sitting.type_in(edit self, lines: [Str]) -> ignorable Text {
  var reply = ""
  for line in lines {
    reply = @play(line).map(paragraph => text_of(paragraph)).join("\n")
  }

  reply
}

fn after(lines: [Str]) -> Sitting {
  var sitting = Sitting(Game(3))
  sitting.type_in(["Pip"])
  sitting.type_in(lines)
  sitting
}

fn Sitting.is_in(self, path: Path) -> Bool { io.read(path) == snapshot.encode(@game) }

test "quit isn't taken as a name" {
  var sitting = Sitting(Game(1))
  expect sitting.type_in(["help", "quit"]) == "Biscuit watches the door until you come back."
  expect sitting.has_quit
}

test "a prompt follows a reply, but not a refusal" {
  var sitting = Sitting(Game(1))
  expect sitting.type_in(["Pip", "pocket"]).ends_with("Where will you go: kitchen, lounge?")
  expect sitting.type_in(["treat"]) == "Treats are for outings."
}

test "save takes no turn and changes no luck, at any time, and says how to come back" {
  lines: List<Str> =
    ["pocket", "go kitchen", "lure sit zib", "t", "home"] + ["rest"; 12] + ["zib"; 8]
  at = each(0..=lines.size)
  var saving = after(lines[..at]), plain = after(lines[..at])
  expect saving.type_in(["save Pip One"]).contains("\n  --load 'Pip One'\n")
  expect saving.is_in("Pip One")
  for line in lines[at..] {
    expect saving.type_in([line]) == plain.type_in([line]) and saving.is_in("Pip One")
  }
}

test "the first advice and help tell of saving, and nothing is written without it" {
  var sitting = Sitting(Game(1))
  expect sitting.type_in(["save p"]).starts_with("save p sneezes")
  expect help.first_advice("Pip").join("\n").contains("save FILE")
  expect sitting.type_in(["help"]).contains("--load FILE")
  expect sitting.type_in(["go kitchen", "say save"]).contains("always type it as: say save")
  expect sitting.type_in(["save"])
    .starts_with("This game isn't saved. To start saving, type save FILE.")
  expect io.list_names(".").is_empty()
}

test "save is refused where something else is, or where it can't write" {
  io.save("notes", "milk")
  var sitting = after([])
  expect sitting.type_in(["save notes"])
    == "The game couldn't be saved in \"notes\": something else is already there."
  expect sitting.type_in(["save nowhere/p"])
    == "The game couldn't be saved in \"nowhere/p\": no such file or folder."
  expect sitting.type_in(["go kitchen", "save"]).starts_with("This game isn't saved.")
  expect io.read_text("notes") == "milk" and io.list_names(".") == ["notes"]

  // A refusal doesn't stop the saving that was going on.
  sitting.type_in(["save p", "save notes", "wait"])
  expect sitting.type_in([each("save", "save p", "save ./p")])
    .starts_with("The game is saved in \"p\"")
  expect sitting.is_in("p") and io.read_text("notes") == "milk"
}

test "a second file takes over, and the first is then something else" {
  var sitting = after(["save a", "go kitchen", "save b"])
  expect sitting.is_in("a") and sitting.is_in("b")
  expect sitting.type_in(["save a"]).ends_with("something else is already there.")
  first = io.read("a")
  sitting.type_in(["wait"])
  expect io.read("a") == first and not sitting.is_in("a") and sitting.is_in("b")
  expect sitting.type_in(["quit"]).ends_with("To come back, start the game with:\n  --load b")
}

test "a save that fails is told of, and tried again after any line at all" {
  io.make_folders("d")
  var sitting = after(["save d/p", "go kitchen"])
  io.remove_tree("d")
  failure = "The game couldn't be saved in \"d/p\": no such file or folder."
  told = sitting.type_in(["wait"]).lines().map(line => copy line)
  expect told[0].starts_with("You watch.")
    and told[1] == failure
    and told[3].starts_with("[Turn 2 of 8")
  expect sitting.type_in(["save"]).starts_with(failure)

  line: List<u8> = each(copy "wait".bytes, copy "help".bytes, copy "zbi".bytes, [0xff])
  expect sitting.play(line).has(:prose(failure))
  io.make_folders("d")
  expect not sitting.play(line).has(:prose(failure)) and sitting.is_in("d/p")
}

test "an unsaved quit only warns, from the first outing until the walk is over" {
  lines: List<Str> = ["rest", "go kitchen", "wait", "home"] + ["rest"; 11] + ["wait"; 8]
  at = each(0..=lines.size)
  var sitting = after(lines[..at])
  told = sitting.type_in(["quit"])
  if at < 2 or at == lines.size {
    expect sitting.has_quit and told == "Pip watches the door until you come back."
  } else {
    expect not sitting.has_quit and told.contains("isn't saved. To keep it, type save FILE.")
    expect sitting.type_in(["quit"]) == "Pip watches the door until you come back."
    expect sitting.has_quit
  }
}

test "with no outing at all, quit leaves at once even from the walk" {
  var sitting = after(["rest"; 12])
  sitting.type_in(["wait", "quit"])
  expect sitting.has_quit
}

test "any line between two quits brings the warning back" {
  var sitting = after(["go kitchen", "quit"])
  between = each("wait", "", "help", "save", "save nowhere/p", "zbi")
  _ = sitting.play(each(copy between.bytes, [0xff]))
  expect sitting.type_in(["quit"]).contains("type quit again") and not sitting.has_quit
}

test "quit tries to save first, and warns only if that fails" {
  io.make_folders("d")
  var sitting = after(["save d/p", "go kitchen"])
  io.remove_tree("d")
  expect sitting.type_in(["quit"]).starts_with("The game couldn't be saved")
    and not sitting.has_quit
  if each(false, true) {
    io.make_folders("d")
    expect sitting.type_in(["quit"]).ends_with("--load d/p") and sitting.is_in("d/p")
  } else {
    expect sitting.type_in(["quit"])
      .ends_with("couldn't be saved in \"d/p\": no such file or folder.")
  }

  expect sitting.has_quit
}

test "a game can move to a new file though its folder can't even be looked at" {
  io.make_folders("d")
  var sitting = after(["save d/p", "go kitchen"])
  io.save("q", "milk")
  file_details.chmod("d", 0)
  expect sitting.type_in(["save q"]).contains("\"q\": something else is already there.")
  expect sitting.type_in(["save r"]).starts_with("The game is saved in \"r\"")
    and sitting.is_in("r")
}
