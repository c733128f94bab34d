// The game's instructions.
import shlex
import ./calendar { outings_per_week, treats_per_week }
import ./screen { Paragraph }

pub fn opening() -> List<Text> {
  [
    "WHAT THE PUPPY LEARNED",
    "",
    "There's a puppy in your hall. In twelve weeks you'll walk it through the busiest park in town, with no treats, where it will have to sit, lie down, come and heel when you ask.",
    "",
    "It will learn exactly what you reward. That may not be what you meant.",
    "",
  ]
}

pub fn first_advice(name: Str) -> List<Text> {
  [
    "{name} sneezes, and accepts the name.",
    "",
    "Make up a word for each trick. Any word will do, since {name} knows none. To start, you might try:",
    "  go kitchen      begin an outing",
    "  lure sit zib    say \"zib\", and tempt the puppy to sit",
    "  treat           if it sat",
    "  say zib         later on, see whether the word works alone",
    "  save FILE       keep the game in a file, and come back to it another day",
    "Type help for the rest.",
  ]
}

pub fn lines() -> List<Text> {
  [
    "At home",
    "  go PLACE          begin an outing. There are {outings_per_week} a week",
    "  rest              skip the rest of the week",
    "On an outing, each of these takes a turn",
    "  say WORD          say a word. After the first time, just type the word",
    "  lure TRICK WORD   tempt it to sit, down, come or heel. WORD is optional",
    "  wait, or Enter    see what it does by itself",
    "  wait quietly      the same. On the walk, use it if one of your words is wait",
    "and these don't",
    "  treat, or t       reward the last three things it did, the latest most",
    "  home              end the outing",
    "While the trainer is here, every second week",
    "  trainer           hear her report again",
    "  beliefs           list what the puppy believes, unless it's faint",
    "  beliefs all       list the faint beliefs too",
    "  ask ...           see what it would do, and why: ask zib garden squirrel",
    "At any time before the walk",
    "  pouch, pocket     carry treats in view, or hidden but slower to reach",
    "At any time",
    "  diary WEEK        reread a week, or leave WEEK out for all of them",
    "  help, quit",
    "Once the puppy has a name",
    "  save FILE         keep the game in a new file, which then updates itself.",
    "                    To come back, start the game with --load FILE",
    "  save              see where the game is kept",
    "You get {treats_per_week} treats a week, and keep any that are left. A lure needs a treat in your hand, but doesn't use it up.",
  ]
}

pub fn coming_back(file: Str) -> List<Paragraph> {
  // A name that begins with a dash would be taken for an option.
  argument = shlex.quote(if file.starts_with("-") { "./{file}" } else { file })
  [:prose("To come back, start the game with:"), :verbatim("  --load {argument}")]
}

expect coming_back("Pip  One")[1].rows() == ["  --load 'Pip  One'"]
expect coming_back("-p")[1].rows() == ["  --load ./-p"]
expect coming_back("a  b/".repeat(20))[1].rows() == ["  --load '{"a  b/".repeat(20)}'"]
