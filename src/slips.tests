// Makes one slip at a time in records that can be read, and runs the real main on each.
import server/scenarios { run_command, write_file }
import ./agenda { agenda_meeting, procedural_bylaws, unanimous }
import ./command {
  Files, arguments, is_refusal, sample_bylaws, sample_minutes, sample_notice, with_files,
}

// A meeting that has each kind of line about the agenda, and whose item is late.
const late_item: Files = agenda_meeting(
  "{procedural_bylaws}\nnotice for special motions: 21 clear days",
  "item 4a: Tea\nmajority: special\nannounced: 2027-02-10",
  "not put: 4a\n{unanimous("amends: 4a", "ordinary")}{unanimous("item: 4a", "special")}",
)

test "an invisible character, anywhere in any file, never gives another report" with scenarios {
  (files, late_items) = each((Files {}, 0), (late_item, 2))
  (name, text) = files.by_name()[each(0..4)]
  with_files(files, () => {
    report = run_command(arguments).stdout
    expect report.contains("Motion 1") and report.count("late item") == late_items
    for at in 0..=text.size {
      write_file(name, "{text[..at]}\u{200b}{text[at..]}")
      outcome = run_command(arguments)
      expect is_refusal(outcome) or outcome.stdout.replace("\u{200b}", "") == report
    }
  })
}

fn with_line(text: Str, at: Int, line: Str) -> Text {
  var edited = text.lines().map(each => Text(each))
  edited[at] = line
  edited.join("\n")
}

test "no line can be left unfilled, apart from a motion's title and who stood aside"
    with scenarios {
  (name, text) = each(
    ("bylaws.txt", sample_bylaws),
    ("notice.txt", sample_notice),
    ("minutes.txt", "{sample_minutes}proxy withdrawn: Farid\n"),
  )
  blank = each("", " ,", ",\t,\u{a0}")
  with_files(Files {}, () => {
    for at, line in text.lines() {
      (label, some(_)) = line.trim().cut(':') else continue
      if label.starts_with("#") { continue }
      write_file(name, with_line(text, at, "{label}:{blank}"))
      expect is_refusal(run_command(arguments)) == (label != "motion" and label != "aside")
    }
  })
}

test "commenting out a line of any file is like erasing it, or else is refused" with scenarios {
  (name, text) = Files {}.by_name()[each(0..4)]
  mark = each("#", " # ")
  with_files(Files {}, () => {
    for at, line in text.lines() {
      write_file(name, with_line(text, at, ""))
      erased = run_command(arguments)
      write_file(name, with_line(text, at, "{mark}{line}"))
      commented = run_command(arguments)
      expect commented == erased or (name == "roll.csv" and is_refusal(commented))
    }
  })
}

const agenda_lines: List<(Text, Text, Text)> = [
  ("bylaws.txt", late_item.bylaws, "notice for special motions: 21 clear days"),
  ("notice.txt", late_item.notice, "item 4a: Tea"),
  ("notice.txt", late_item.notice, "majority: special"),
  ("notice.txt", late_item.notice, "announced: 2027-02-10"),
  ("minutes.txt", late_item.minutes, "not put: 4a"),
  ("minutes.txt", late_item.minutes, "amends: 4a"),
  ("minutes.txt", late_item.minutes, "item: 4a"),
]

test "a line about the agenda is refused where it's blank or repeated, but for a second not put"
    with scenarios {
  (name, text, line) = agenda_lines[each(0..agenda_lines.size)]
  number = (text.lines().find(line) else panic("the file has the line")) + 1
  with_files(late_item, () => {
    write_file(name, text.replace(line, "{line.cut(':').0}: "))
    blank = run_command(arguments)
    expect blank.exit_code == 2 and blank.stderr.contains("{name}:{number}: ")

    write_file(name, text.replace(line, "{line}\n{line.upper_ascii()}"))
    repeated = run_command(arguments)
    if line.starts_with("not put") {
      expect repeated.exit_code == 1
    } else {
      expect repeated.exit_code == 2 and repeated.stderr.contains("{name}:{number + 1}: ")
    }
  })
}
