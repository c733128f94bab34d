// These tests run the real main on a simulated machine.
import server/scenarios { becomes_true, run_command, start_command }

fn with_tool(scene: fn()) { scenarios.run(main, autostart: false, scene) }

expect rows("  {"word ".repeat(20)}") == ["  {"word ".repeat(14)}word", "  {"word ".repeat(4)}word"]

expect rows(help.coming_back("", "a  b/".repeat(20))[1]) == ["  --load '{"a  b/".repeat(20)}'"]

test "each line is answered before the next is read" with scenarios {
  with_tool(() => {
    process = start_command("--seed 1", has_terminal: true)
    expect becomes_true(1s, () => process.terminal_output().contains("What's the puppy's name?"))
    process.type_text("Pip\n")
    expect becomes_true(1s, () => process.terminal_output().contains("Pip sneezes"))
    process.type_text("quit\n")
    expect process.wait_for_exit(1s) == 0
  })
}

test "a seed repeats a game, and the end of input ends it" with scenarios {
  with_tool(() => {
    input = "\ngo kitchen\n{"say zib\nt\n".repeat(8)}"
    first = run_command("--seed 7", input: input)
    expect first.exit_code == 0 and first.stdout.ends_with("\n")
    expect run_command("--seed 7", input: input) == first
    expect run_command("--seed 8", input: input) != first
  })
}

test "bad bytes are refused, and the game goes on" with scenarios {
  with_tool(() => {
    output = run_command("", input: [0xff, '\n', 'P', 'i', 'p', '\n']).stdout
    expect output.contains("That line isn't UTF-8.\nPip sneezes")
  })
}

test "a bad option exits with 2" with scenarios {
  with_tool(() => { expect run_command("--seed x").exit_code == 2 })
}
