// Helpers for tests that run the real main on a simulated machine.
import server/scenarios { CommandResult, run_command }
import ./main

pub const sample_bylaws: Str = embed "../example/bylaws.txt"
pub const sample_roll: Str = embed "../example/roll.csv"
pub const sample_notice: Str = embed "../example/notice.txt"
pub const sample_minutes: Str = embed "../example/minutes.txt"
pub const sample_report: Str = embed "../example/report.txt"

// It gives 28 days, where the sample gives too few.
pub const early_notice = "meeting: general\nsent: 2027-02-01\ndate: 2027-03-01\n"

// A test gives just the files that differ from the samples.
pub data Files {
  bylaws: Text = sample_bylaws,
  roll: Text = sample_roll,
  notice: Text = sample_notice,
  minutes: Text = sample_minutes,
}

pub fn Files.by_name(self) -> [(Str, Str); 4] {
  [
    ("bylaws.txt", @bylaws[..]),
    ("roll.csv", @roll[..]),
    ("notice.txt", @notice[..]),
    ("minutes.txt", @minutes[..]),
  ]
}

// A meeting that had just enough notice. `body` starts on line 2 of its minutes.
pub fn meeting(body: Str, roll: Str = sample_roll) -> Files {
  Files {
    roll,
    notice: sample_notice.replace("02-17", "02-15"),
    minutes: "date: 2027-03-01\n{body}",
  }
}

// Its `for` line is the third.
pub fn tea_motion(in_favor: Str, against: Str = "0") -> Text {
  "motion: Buy tea\nmajority: ordinary\nfor: {in_favor}\nagainst: {against}\nresult: carried"
}

pub const arguments = "--bylaws bylaws.txt --roll roll.csv --notice notice.txt minutes.txt"

// For a scene that runs the command many times, or with other arguments.
pub fn with_files(files: Files, scene: fn()) {
  contents = files.by_name().map(((name, text)) => (name, text.bytes))
  scenarios.run(main.main, autostart: false, files: contents, scene)
}

pub fn run_on(files: Files) -> CommandResult {
  var outcome: CommandResult? = none
  with_files(files, () => { outcome = run_command(arguments) })
  outcome else panic("the scene has run")
}

pub fn refused(message: Str) -> CommandResult {
  CommandResult { exit_code: 2, stderr: "check-minutes: {message}\n" }
}

pub fn is_refusal(outcome: CommandResult) -> Bool {
  outcome.exit_code == 2 and outcome.stdout.is_empty()
}
