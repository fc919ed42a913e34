// The one way to test the whole command: put three files on a simulated machine, and run the real
// main there. A test says all of its options, and compares the result with `success` or `refusal`.
//
// A new test belongs with the others on its subject:
// - main.tests has the command line, the exit codes and the example.
// - files_command.tests has how the three files are read, and which are refused.
// - viewpoints_command.tests has the report without --walk, and walk_command.tests the one with it.
// - read_back.tests and walk_model.tests compare those reports with slow models, on random files.
import server/scenarios { CommandResult, run_command }
import ./main

// What grid.txt, trail.txt and summits.txt hold.
pub data Files { grid: Text, trail: Text, summits: Text }

pub const file_arguments = "grid.txt --trail trail.txt --summits summits.txt"

// Runs the command on a new machine, with `file_arguments` and then these options.
pub fn Files.run(self, options: Str) -> CommandResult {
  var outcome: CommandResult? = none
  @on_machine(() => { outcome = run_command("{file_arguments} {options}") })
  outcome else panic("the command didn't run")
}

// This is for a test that needs more than `run`, such as other file arguments or a closed pipe.
pub fn Files.on_machine(self, actions: fn()) {
  files = [("grid.txt", @grid.bytes), ("trail.txt", @trail.bytes), ("summits.txt", @summits.bytes)]
  scenarios.run(main.main, autostart: false, files: files, actions)
}

pub fn success(report: Str) -> CommandResult { CommandResult { stdout: report } }

pub fn refusal(message: Str) -> CommandResult {
  CommandResult { exit_code: 2, stderr: "viewpoints: {message}\n" }
}
