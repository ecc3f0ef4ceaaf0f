// The command: reads the four files, and prints the report.
import cli
import io
import system
import ./audit { Records, is_audit, is_in_order }
import ./bylaws
import ./lines { Unreadable }
import ./minutes
import ./notice
import ./report { FileNames }
import ./roll

// Checks a cooperative's meeting records against its bylaws. Exits with 0 if they're in order, 1 if
// they have problems, and 2 if they can't be read.
data Options {
  bylaws: cli.File,   // the rules for notice, quorum, proxies and majorities
  roll: cli.File,     // the membership roll, as CSV
  notice: cli.File,   // the notice of the meeting
  minutes: cli.File,  // the minutes to check
}

Options is cli.Cli { minutes as "MINUTES" }

type BadInput { message: Text }

fn load<T: Owned>(file: cli.File, parse: fn(Str) -> T fails Unreadable) -> T {
  text = io.read_text(file.path()) catch e { fail BadInput { message: "{e.unquoted()}" } }
  parse(text) catch e {
    place = if e.line is some(line) { "{file.text()}:{line}" } else { "{file.text()}" }
    fail BadInput { message: "{place}: {e.message}" }
  }
}

fn load_records(options: Options) -> Records {
  rules = load(options.bylaws, text => bylaws.read(text))
  members = load(options.roll, text => roll.read(text))
  notice = load(options.notice, text => notice.read(text, rules))
  Records {
    minutes: load(options.minutes, text => minutes.read(text, members, rules, notice)),
    notice,
    rules,
    roll: members,
  }
}

fn main() -> u8 {
  // Only a mistake in the command line, or --help, keeps the records from being checked.
  claim cli.read failed _ or load_records called

  // The exit code is 0 just if the records are in order, and the report was written.
  claim every load_records(_) returned records {
    result == if not io.write_stdout returned _ { 3 } else if is_in_order(records) { 0 } else { 1 }
  }

  claim if load_records failed _ { result == 2 and io.write_stdout never called }

  // What's printed is the report on a true audit of the records that were read.
  claim before report.write(reported, audit, _) {
    is_audit(audit, reported)
      and any load_records(_) returned records { identical(records, reported) }
  }

  claim after load_records(_) returned _ {
    result == 3 or any report.write(_, _, _) returned text { io.printed() == text.bytes }
  }

  options = cli.read<Options>("check-minutes") catch e { return cli.report(e) }
  records = load_records(options) catch e {
    return io.report(2, "check-minutes: {system.unquoted_line(e.message)}")
  }

  audit = audit.check(records)
  files = FileNames { notice: options.notice.text(), minutes: options.minutes.text() }
  io.write_stdout(report.write(records, audit, files)) catch e {
    return io.report(3, "check-minutes: the report is incomplete: {e}")
  }

  if audit.findings.is_empty() { 0 } else { 1 }
}
