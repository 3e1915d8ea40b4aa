// Helpers for the tests in end_to_end/, which run the real main on a simulated machine.
import server/scenarios {
  CommandResult, HostProcess, becomes_true, read_file_bytes, run_command, start_command,
}

pub fn with_tool(scene: fn()) { scenarios.run(main, autostart: false, scene) }

// What a run that ends well prints after its greeting, diagrams and all.
pub fn without_greeting(input: Str, arguments: Str = "--ball 1") -> Text {
  greeting = run_command(arguments).stdout
  outcome = run_command(arguments, input: input)
  expect outcome.exit_code == 0 and outcome.stderr == ""
  copy (outcome.stdout.strip_prefix(greeting) else panic("the greeting comes first"))
}

// What a run that ends well prints from its greeting on, without the diagrams.
pub fn without_diagrams(arguments: Str, input: Str = "") -> Text {
  outcome = run_command(arguments, input: input)
  expect outcome.exit_code == 0 and outcome.stderr == ""
  outcome.stdout.split_text("\nfront ")
    .map(part => copy (part.cut_text("\n\n").1 else part))
    .join("")
    .trim_suffix("\n")
}

pub fn expect_refusal(arguments: Str, message: Str) {
  expect run_command(arguments, input: "2g\n")
    == CommandResult { exit_code: 1, stderr: "folds: {message}\n" }
}

// Starts a game, and waits for its answer to the input.
pub fn playing(arguments: Str, input: Str, answer: Str) -> HostProcess {
  game = start_command(arguments)
  game.type_text(input)
  expect becomes_true(5s, () => game.stdout().contains(answer))
  game
}

pub fn contents_of(path: Str) -> List<u8> {
  read_file_bytes(path) else panic("the file is missing")
}
