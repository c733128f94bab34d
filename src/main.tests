// These tests run the real main on a simulated machine.
import file_changes
import file_details
import sim
import tasks
import server/scenarios {
  CommandResult, HostProcess, becomes_true, read_file, read_file_bytes, run_command, start_command,
  write_file,
}

fn with_tool(scene: fn()) { scenarios.run(main, autostart: false, scene) }

// Types the lines, which have " / " between them, ends the input and returns all that was shown.
fn play(arguments: Str, lines: Str) -> Text {
  input = if lines.is_empty() { "" } else { "{lines.replace(" / ", "\n")}\n" }
  outcome = run_command(arguments, input: input)
  expect outcome.exit_code == 0 and outcome.stderr == ""
  outcome.stdout
}

// Types a line, and waits for a reply that has this text.
fn say(process: HostProcess, line: Str, expected: Str) {
  seen = process.stdout().size
  process.type_text("{line}\n")
  expect becomes_true(1s, () => process.stdout()[seen..].contains(expected))
}

fn kill(process: HostProcess) {
  process.signal(:kill)
  expect process.wait_for_exit(1s) is not none
}

fn file_names() -> List<Text> { scenarios.main_host().run_function(() => io.list_names(".")) }

fn refusal_of(file: Str, reason: Str) -> CommandResult {
  CommandResult { exit_code: 1, stderr: "puppy: can't load {file}: {reason}\n" }
}

test "each line is answered before the next is read" with scenarios {
  with_tool(() => {
    process = start_command("--seed 1", has_terminal: true)
    expect becomes_true(1s, () => process.terminal_output().contains("What's the puppy's name?"))
    process.type_text("Pip\n")
    expect becomes_true(1s, () => process.terminal_output().contains("Pip sneezes"))
    process.type_text("quit\n")
    expect process.wait_for_exit(1s) == 0
  })
}

test "a seed repeats a game, and the end of input ends it" with scenarios {
  with_tool(() => {
    input = "\ngo kitchen\n{"say zib\nt\n".repeat(8)}"
    first = run_command("--seed 7", input: input)
    expect first.exit_code == 0 and first.stdout.ends_with("\n")
    expect run_command("--seed 7", input: input) == first
    expect run_command("--seed 8", input: input) != first
  })
}

test "bad bytes are refused, and the game goes on" with scenarios {
  with_tool(() => {
    output = run_command("", input: [0xff, '\n', 'P', 'i', 'p', '\n']).stdout
    expect output.contains("That line isn't UTF-8.\nPip sneezes")
  })
}

test "a bad option exits with 2" with scenarios {
  with_tool(() => {
    _ = play("", "Pip / save p")
    expect run_command(each("--seed x", "--load", "--load p --seed 3")).exit_code == 2
  })
}

test "a game comes back in the middle of an outing, with a reminder" with scenarios {
  with_tool(() => {
    left = play("--seed 3", "Pip / save Pip One / go kitchen / lure sit zib / quit / help")
    expect left.ends_with("To come back, start the game with:\n  --load 'Pip One'\n")
    reminder = play(`--load "Pip One"`, "")
    expect reminder == """
      Pip is overjoyed to see you. It's week 1 of 12.
      Your words: "zib".
      The treats are in the pouch on your belt.
      You're in the kitchen, and you have your jingling keys today.
      Fresh in its mind: sitting.
      [Turn 2 of 8, 10 treats] All is quiet.

      """
    rest = play(`--load "Pip One"`, "treat / home / rest")[reminder.size..]
    expect rest.contains(`"zib" means sit (50).`) and rest.contains("your treat pouch -> sit (75)")
    expect play("--seed 3", "Pip / go kitchen / lure sit zib / treat / home / rest").ends_with(rest)
  })
}

test "the line to copy stays whole, however long the file's name is" with scenarios {
  with_tool(() => {
    name = "{"long name ".repeat(10)}p"
    told = play("", "Pip / save {name} / quit")
    expect told.lines().filter(line => line.size > 79).map(line => copy line)
      == ["  --load '{name}'", "  --load '{name}'"]
  })
}

test "luck is kept, and a kill loses nothing that was shown" with scenarios {
  with_tool(() => {
    _ = play("--seed 1", "Pip / pocket / go kitchen / lure sit zib / save p")
    process = start_command("--load p")
    say(process, "treat", "9 treats]")
    expect process.stdout().contains("dig in your pocket, Pip sniffs at the gap under the fridge.")
    kill(process)
    expect play("--load p", "treat")
      .ends_with("9 treats] All is quiet.\nPip hasn't done anything new to reward yet.\n")
  })
}

test "a game comes back with the trainer, on the walk and after it" with scenarios {
  with_tool(() => {
    _ = play("--seed 3", "Pip / save p / go kitchen / lure sit zib / treat / home / rest")
    home = play("--load p", "beliefs / diary 1 / {"rest / ".repeat(11)}zib / zib / zib")
    expect home.contains("19 treats]") and home.contains("Everything that Pip believes")
    expect home.contains("Diary, week 1: the kitchen, with your jingling keys")
    expect play("--load p", "").contains("0 of 3 stages went right.\n\n[4 of 8] A sausage rolls")
    _ = play("--load p", "zib / zib / zib / zib / zib")
    ended = play("--load p", "trainer / diary")
    expect ended.contains(`"zib" means sit (50).`) and ended.contains("Diary, the big walk")
  })
}

test "my words are listed in the order that they were new, on the walk and after loading"
    with scenarios {
  with_tool(() => {
    lesson = "say zib / say Plop / say c# / say c / say c+"
    left = play("--seed 3", "Pip / go kitchen / {lesson} / home / {"rest / ".repeat(12)}save a")
    expect left.lines().filter(line => line.contains("new word")).map(line => copy line)
      == ["zib", "plop", "c", "c+"].map(word => "(\"{word}\" is a new word to Pip.)")
    expect left.replace("\n", " ").contains("Your words: zib, plop, c and c+.  [1 of 8]")
    expect play("--load a", "").contains(`Your words: "zib", "plop", "c" and "c+".`)
  })
}

test "the reminder says which words need say" with scenarios {
  with_tool(() => {
    lesson = "lure sit wait / treat / say home / say zib / wait"
    left = play("--seed 1", "Pip / go kitchen / {lesson} / home / {"rest / ".repeat(12)}save w")
    expect left.count("You watch.") == 1
    expect play("--load w", "").lines().filter(line => line.contains("say")) == [
      `("wait" is also a command, so always type it as: say wait)`,
      `("home" is also a command, so always type it as: say home)`,
    ]
  })
}

// The program saved this before it left out faint beliefs, with seed 1 and the lines below.
const earlier_save: [u8] = embed "../test/before_faint.save"

test "a game that an earlier version saved loads, and carries on like a new one" with scenarios {
  with_tool(() => {
    write_file("p", earlier_save)
    reminder = play("--load p", "")
    later = "trainer / go garden / zib / treat / zib / home / rest / rest / beliefs all"
    rest = play("--load p", later)[reminder.size..]
    expect rest.contains(`"zib" means sit (50).`)
    lines = "Pip / go kitchen / say zib / lure sit zib / treat / home / rest"
    expect play("--seed 1", "{lines} / {later}").ends_with(rest)
  })
}

// The program saved this while "¡ven" and "ven" were two words. It had seed 3, and these lines:
// Pip / go kitchen / lure sit ¡ven! / treat / say ven / say :) / say Fuß / save o
const save_with_earlier_words: [u8] = embed "../test/before_spelling.save"

test "an earlier game's words stay apart, and the same lines say them" with scenarios {
  with_tool(() => {
    write_file("o", save_with_earlier_words)
    told = play("--load o", "say ¡ven! / ven / :) / Fuß / home / rest").lines()
    expect told.filter(line => line.starts_with("You say")) == [
      `You say "¡ven". Pip sits, tail sweeping.`,
      `You say "ven". Pip snatches the food, and swallows the evidence.`,
      `You say ":)". Pip sits with a small thump.`,
      `You say "fuss". Pip comes to you, all wag.`,
    ]
    expect told.filter(line => line.starts_with(`  "`)) == [
      `  "¡ven" means sit (50).`,
      `  "ven" means nothing to Pip yet.`,
      `  ":)" means nothing to Pip yet.`,
      `  "fuss" means nothing to Pip yet.`,
    ]
    expect not told.any(line => line.contains("new"))
  })
}

test "a spelling that fits two of an earlier game's words says the closer one" with scenarios {
  with_tool(() => {
    write_file("o", save_with_earlier_words)
    told = play("--load o", "say (ven) / say ¡VEN / say ¿ven?")
    expect told.lines().filter(line => line.starts_with("You say")).map(line => line.cut('.').0)
      == [`You say "ven"`, `You say "¡ven"`, `You say "ven"`]
    expect not told.contains("new word")
  })
}

test "a file that isn't a whole game is refused, and left as it was" with scenarios {
  with_tool(() => {
    _ = play("", "Pip / save p / go kitchen / wait")
    good = read_file_bytes("p") else panic("it was saved")
    var changed = copy good
    changed[good.size / 2] ^= 1
    for (contents, reason) in [
      (copy "milk".bytes, "it isn't a saved game"),
      (List<u8>(), "it isn't a saved game"),
      (copy good[..good.size / 2], "it's damaged or cut short"),
      (changed, "it's damaged or cut short"),
    ] {
      write_file("bad", contents)
      expect run_command("--load bad", input: "wait\n") == refusal_of("bad", reason)
      expect read_file_bytes("bad") == contents
    }

    expect run_command("--load missing") == refusal_of("missing", "no such file or folder")
    expect read_file("missing") is none
  })
}

test "a game can't be loaded while another program is playing it" with scenarios {
  with_tool(() => {
    busy = refusal_of("p", "another running program has it open")
    first = start_command("--seed 3")
    say(first, "Pip\nsave p", "--load p")
    expect run_command("--load p") == busy
    say(first, "go kitchen", "[Turn 1 of 8")
    expect run_command("--load p") == busy
    say(first, "wait", "[Turn 2 of 8")
    kill(first)

    second = start_command("--load p")
    say(second, "help", "At home")
    expect second.stdout().contains("[Turn 2 of 8") and run_command("--load p") == busy
    say(second, "save q", "--load q")
    expect play("--load p", "").contains("[Turn 2 of 8")
    kill(second)
  })
}

test "quit warns until it's typed twice running, but the end of input just leaves" with scenarios {
  with_tool(() => {
    told = play("", "Pip / go kitchen / quit / wait / quit / quit / help")
    expect told.count("type save FILE") == 2 and told.contains("[Turn 2 of 8")
    expect told.ends_with("Pip watches the door until you come back.\n")
    expect play("", "Pip / quit / help").ends_with("until you come back.\n")
    expect not play("", "Pip / go kitchen / wait").contains("isn't saved")
    expect scenarios.main_host().edit_disk(disk => disk.files.is_empty())
  })
}

test "a game whose folder has gone plays on, warns, and can be saved elsewhere" with scenarios {
  with_tool(() => {
    host = scenarios.main_host()
    host.run_function(() => io.make_folders("d"))
    process = start_command("")
    say(process, "Pip\nsave d/p\ngo kitchen", "[Turn 1 of 8")
    host.run_function(() => io.remove_tree("d"))
    say(process, "wait", "couldn't be saved")
    say(process, "quit", "isn't saved")
    say(process, "save q\nquit", "until you come back")
    expect process.wait_for_exit(1s) == 0
    expect play("--load q", "").contains("[Turn 2 of 8")
  })
}

test "whatever fails, the file holds a whole game, with all that was shown as saved"
    with scenarios {
  set_time_limit(120s)
  with_tool(() => {
    lines = "lure sit zib / treat / zib / treat / zib"
    _ = play("--seed 1", "Pip / pocket / go kitchen / save p")

    // What the file holds after each line, when nothing fails.
    var states: List<List<u8>?> = [read_file_bytes("p")]
    write_file("steady", states[0] else panic("it was saved"))
    for line in lines.split_text(" / ") {
      _ = play("--load steady", line)
      states.push(read_file_bytes("steady"))
    }

    names = file_names()
    var shown = ""
    simulate(() => {
      shown = run_command("--load p", input: lines.replace(" / ", "\n")).stdout
    })

    // Each reply ends with a prompt, and the reminder has one too.
    replies = shown.split_text("[Turn ").list()
    var promised = 0
    for at, reply in replies[..replies.size - 1] {
      if not reply.contains("couldn't be saved") { promised = at }
    }

    expect states[promised..].has(read_file_bytes("p"))
    _ = play("--load p", "wait")
    expect file_names() == names  // Any draft that was left has gone.
  })
}

test "whatever fails, a first save leaves a whole game or no file" with scenarios {
  set_time_limit(120s)
  with_tool(() => {
    _ = play("--seed 1", "Pip / save steady")
    var shown = ""
    simulate(() => {
      shown = run_command("--seed 1", input: "Pip\nsave p\n").stdout
    })

    expect read_file_bytes("p") == read_file_bytes("steady")
      or (read_file_bytes("p") is none and not shown.contains("--load p"))
  })
}

test "of programs that load one game at the same time, none loses another's turns" with scenarios {
  set_time_limit(120s)
  with_tool(() => {
    _ = play("--seed 1", "Pip / go kitchen / save p")
    var outcomes = List<CommandResult>()
    simulate(only: [], () => {
      outcomes = tasks.map_index(3, _ => run_command("--load p", input: "wait\nwait\n"))
    })

    (played, refused) =
      (outcomes.filter(o => o.exit_code == 0), outcomes.filter(o => o.exit_code != 0))
    expect not played.is_empty() and played.all(o => not o.stdout.contains("couldn't be saved"))
    expect refused.all(o => o == refusal_of("p", "another running program has it open"))
    expect play("--load p", "").contains("[Turn {1 + 2 * played.size} of 8")
  })
}

test "of two games that are saved under one name at the same time, one is refused" with scenarios {
  with_tool(() => {
    names = ["Pip", "Rex"]
    var outcomes = List<CommandResult>()
    simulate(only: [], () => {
      outcomes = tasks.map_index(2, at => run_command("", input: "{names[at]}\nsave p\nrest\n"))
    })

    kept = play("--load p", "")
    expect kept.contains("It's week 2 of 12.")
    for at, outcome in outcomes {
      expect outcome.stdout.contains("--load p") == kept.starts_with(names[at])
      expect outcome.stdout.contains("couldn't be saved") != kept.starts_with(names[at])
    }
  })
}

// What another program does to the file p, with no regard for its lock.
type Intrusion = renames_a_file | renames_a_game | makes_a_link | makes_a_folder | writes_in_place

// Returns where its bytes should then be found.
fn Intrusion.happen(self, contents: [u8]) -> Path {
  scenarios.main_host().run_function(() => {
    match self {
      :renames_a_file | :renames_a_game => {
        io.save("notes", contents)
        io.rename("notes", "p")
      }
      :makes_a_link => {
        io.save("notes", contents)
        io.remove("p")
        file_details.make_symlink("notes", "p")
      }
      :makes_a_folder => {
        io.remove("p")
        io.make_folders("p")
        io.save("p/notes", contents)
      }
      :writes_in_place => file_changes.create("p").add(contents)
    }
  })

  if self == :makes_a_folder { "p/notes" } else { "p" }
}

test "whenever something else takes the file's name, it's left whole, and the game says so"
    with scenarios {
  set_time_limit(120s)
  with_tool(() => {
    _ = play("--seed 1", "Rex / save rex")
    intrusion = each(Intrusion.all)
    rex = read_file_bytes("rex") else panic("it was saved")
    contents = if intrusion == :renames_a_game { rex } else { copy "milk".bytes }
    operation = each(1..=most_operations)
    names = file_names()

    // A first save and a later one.
    process = start_command("--seed 1")
    (_, found_at) = sim.pause_at_file_operation(
      operation,
      1m,
      () => say(process, "Pip\nsave p\nrest", "[Week 2 of 12"),
      _ => intrusion.happen(contents),
    )

    if operation == most_operations { expect found_at is none }  // So none was left out.
    if found_at is some(path) {
      say(process, "rest", "[Week 3 of 12")
      expect process.stdout().contains("couldn't be saved in \"p\": something else is already")
      expect scenarios.main_host().run_function(() => io.read(path)) == contents
      expect file_names().all(name => names.has(name) or name is "p" | "notes")
    }

    kill(process)
  })
}

const most_operations = 80
