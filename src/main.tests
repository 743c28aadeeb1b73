// The helpers that several of the tests in end_to_end/ share. Those run the real main on a
// simulated machine, and have a file for each subject.
import sim
import server/scenarios { CommandResult, run_command }

// Runs a test's commands on a machine that has the program, and no charts.
pub fn with_machine(scene: fn()) { scenarios.run(main, autostart: false, scene) }

// Runs a test's commands on a machine that has an empty chart, c, of two tiles.
pub fn with_chart(scene: fn()) {
  with_machine(() => {
    expect run_command("c create 70 3") == CommandResult {}
    scene()
  })
}

// The output of a command that has to succeed.
pub fn output(arguments: Str, input: Str = "") -> Text {
  outcome = run_command(arguments, input: input)
  expect outcome.exit_code == 0 and outcome.stderr == ""
  outcome.stdout
}

pub fn failure(exit_code: Int, message: Str) -> CommandResult {
  CommandResult { exit_code, stderr: "shoal: {message}\n" }
}

pub fn ending(exit_code: Int, lines: [Str]) -> CommandResult {
  CommandResult { exit_code, stdout: lines.map(line => "{line}\n").join("") }
}

// Each kind of command that changes a chart.
pub const writers: List<Text> = ["add 2,1 --save-every 4", "dredge 0,0", "settle", "compact"]

// Runs the test once for each of a command's file operations, of which there have to be fewer than
// `limit`. The command is paused there while `meanwhile` runs, for `timeout` at the longest. The
// second result is none in the runs where the command ended first.
pub fn pause_anywhere<T>(
  arguments: Str,
  limit: Int,
  timeout: Duration,
  meanwhile: concurrent fn() -> T,
) -> (CommandResult, T?) {
  operation = each(1..=limit)
  results =
    sim.pause_at_file_operation(operation, timeout, () => run_command(arguments), _ => meanwhile())

  if operation == limit { expect results.1 is none }  // So no operation was left out.
  results
}

// For a test that counts the disk's calls, which a simulated machine hides.
pub fn show_directly(folder: Path, cache: CachePages) {
  run(ChartSource { folder, cache }, :show(none))
}
