import ./lines { Unreadable }

const sample_bylaws: Str = embed "../example/bylaws.txt"
const sample_roll: Str = embed "../example/roll.csv"
const sample_notice: Str = embed "../example/notice.txt"
const motion = "motion: Tea\nmajority: ordinary\nfor: 3\nagainst: 1\nresult: carried\n"

// The first line is the date, so `body` starts on line 2.
fn read_body(body: Str, roll_text: Str = sample_roll) -> Minutes {
  rules = bylaws.read(sample_bylaws)
  notice = notice.read("{sample_notice}item 1: Tea\nitem 4k: Coffee", rules)
  read("date: 2027-03-01\n{body}", roll.read(roll_text), rules, notice)
}

fn happenings(body: Str) -> List<Happening> {
  read_body(body).entries.map(entry => entry.happening)
}

test "attendance lines become events, in order" {
  expect happenings(
    "present: ada,  BEN,\nproxy: Cleo, Held by Ada\nleaves: Ben\nproxy withdrawn: Cleo"
  )
    == [
      :event(:arrive(0)),
      :event(:arrive(1)),
      :event(:give_proxy(2, 0)),
      :event(:leave(1)),
      :event(:withdraw_proxy(2)),
    ]
}

test "a name that was pasted with an invisible character is still that member's" {
  expect happenings("present: \u{202a}Ada\u{202c}, B\u{ad}en, \u{200b}")
    == [:event(:arrive(0)), :event(:arrive(1))]
}

test "a name that isn't on the roll is noted once" {
  body = "arrives: Jo\nleaves: jo"
  expect happenings(body) == [:stranger(9), :event(:arrive(9)), :event(:leave(9))]
  expect read_body(body).names[9] == "Jo"
}

expect read_body("present: Ada\nleaves:") fails Unreadable {
  line: 3,
  message: `"leaves" needs a list of names, not ""`,
}

test "a motion has its votes and those who stood aside" {
  minutes = read_body(motion.replace("for:", "aside: Ben\naside: Dev\nabstain: 2\nfor:"))
  [Entry { line: 2, happening: :motion(found) }] = minutes.entries else panic("one motion")
  expect found.title == "Tea" and found.vote.recorded == :carried
  expect found.vote.aside == Set.of([1, 3])
  expect found.vote.tally == Tally { in_favor: 3, against: 1, abstaining: 2 }
}

test "a motion that lacks a line is refused" {
  label = each("majority", "for", "against", "result")
  expect read_body(motion.replace("{label}:", "# {label}:")) fails Unreadable {
    line: 2,
    message: "this motion has no \"{label}\" line",
  }
}

test "a line that doesn't belong in a motion is refused" {
  line = each("arrives: Ada", "motion: Coffee", "for: 3", "abstain: -1", "result: passed")
  expect read_body(motion.replace("result:", "{line}\nresult:")) fails Unreadable { line: 6, .. }
}

test "a line that doesn't belong between motions is refused" {
  line =
    each("aside: Ada", "proxy: Dev to Ada", "proxy: Dev, held by", "date: 2027-03-02", "tea: 1")
  expect read_body(motion + line) fails Unreadable { line: 7, .. }
}

expect read_body(motion.replace("ordinary", "simple")) fails Unreadable {
  line: 3,
  message: `the bylaws have no "simple majority" line`,
}

test "votes may be given by name" {
  minutes = read_body(motion.replace("against: 1", "against: Dev, ben\nabstain: Ada"))
  [Entry { happening: :motion(found), .. }] = minutes.entries else panic("one motion")
  expect found.vote.tally == Tally { in_favor: 3, against: 2, abstaining: 1 }
  expect found.vote.named == [3, 1, 0]
}

test "a malformed count isn't taken for a name" {
  count = each("", ",\t,", "2.5", "1,000", "2 + 1", "99999999999999999999")
  expect read_body(motion.replace("for: 3", "for: {count}")) fails Unreadable { line: 4, .. }
}

test "anywhere else, none is a name that isn't on the roll" {
  body = each(
    "present: none",
    "arrives: none",
    "leaves: none",
    "proxy withdrawn: none",
    "proxy: Ada, held by none",
    "proxies passed: none, to Ada",
    "proxies passed: Ada, to none",
    motion.replace("for: 3", "for: Ada, none"),
    motion.replace("for: 3", "aside: none, Ada\nfor: 3"),
  )
  expect happenings(body)[0] == :stranger(9)
}

test "any name that the roll accepts is read as that member, and never as a count or as nobody" {
  name = each("", " ", "\u{200b}", "-", "Jo ")
    + each("None", "nONE", "no\u{ad}ne", "0")
    + each("", "\u{a0}", ".", "t")
  roll_text = "{sample_roll}{name},yes,2020-01-01,"
  _ = roll.read(roll_text) catch e {
    expect e.line == 11 and not name.starts_with("Jo") and not name.ends_with("t")
    return
  }

  body = motion.replace("for: 3", "aside: {name}\nfor: {name}")
  minutes = read_body(body, roll_text)
  [Entry { happening: :motion(found), .. }] = minutes.entries else panic("one motion")
  expect found.vote.named == [9] and found.vote.aside == Set.of([9])
}

test "a motion may be the vote on an item, or amend one" {
  (line, subject) = each(
    ("item: 1", Subject { item: 0, is_amendment: false }),
    ("Amends: 4K", Subject { item: 1, is_amendment: true }),
  )
  [:motion(found)] = happenings(motion.replace("for:", "{line}\nfor:")) else panic("one motion")
  expect found.subject == subject and found.majority_name == "ordinary"
}

test "a motion can name only an item that the notice has" {
  line = each("item: ", "amends: ") + each("", "7", "01", "1.", "1, 4k", "none", "4\u{212a}")
  expect read_body(motion.replace("for:", "{line}\nfor:")) fails Unreadable { line: 4, .. }
}

test "a motion can name only one item, and only above its result" {
  (first, second) = (each("item: 1", "amends: 1"), each("item: 1", "item: 4k", "amends: 1"))
  expect read_body(motion.replace("for:", "{first}\n{second}\nfor:")) fails Unreadable {
    line: 5,
    ..,
  }

  expect read_body(motion + first) fails Unreadable { line: 7, .. }
}

test "items that aren't put are listed between motions" {
  expect happenings("not put: 4K, 1, 4k,\nnot put: 1") == [:not_put(1), :not_put(0), :not_put(0)]
  expect read_body(motion.replace("for:", "not put: 1\nfor:")) fails Unreadable { line: 4, .. }
  expect read_body("not put: {each("", ",", "1, 7", "1 4k", "none")}") fails Unreadable {
    line: 2,
    ..,
  }
}

test "proxies are passed between names, which are read as on any other line" {
  expect happenings("Proxies  Passed: ada ,  TO  CL\u{200b}EO") == [:event(:pass_proxies(0, 2))]
  expect happenings("proxies passed: Jo, to Kim")
    == [:stranger(9), :stranger(10), :event(:pass_proxies(9, 10))]

  minutes = read_body("proxies passed: Ada, to To O’Neil", "{sample_roll}To O'Neil,yes,2020-01-01,")
  expect minutes.entries == [Entry { line: 2, happening: :event(:pass_proxies(0, 9)) }]
}

test "proxies can be passed only from one name to another" {
  value = each(
    "",
    "Ada",
    "Ada, Cleo",
    "Ada to Cleo",
    "Ada, to",
    "Ada, to \u{200b},",
    ", to Cleo",
    "Ada, toCleo",
    "Ada, held by Cleo",
    "Ada, Ben, to Cleo",
    "Ada, to Ben, Cleo",
  )
  expect read_body("proxies passed: {value}") fails Unreadable { line: 2, .. }
}

test "proxies can't be passed inside a motion" {
  body = motion.replace("for:", "proxies passed: Ada, to Cleo\nfor:")
  expect read_body(body) fails Unreadable { line: 4, .. }
}

test "a list of votes is counted just if it names someone on the roll" {
  on_roll: List<Text> = ["ADA", "Hugo", "Ines"]  // The last two have no vote.
  choices = on_roll + ["Jo", "all", "none", "3", "Ada and Ben"]
  names = [each(choices), each(choices)]
  label = each("for", "against", "abstain")
  others = ["for", "against", "abstain"].filter(other => other != label).map(other => "{other}: 0")

  // Jo is still a stranger after being mentioned.
  minutes = read_body("""
    present: Jo
    motion: Tea
    {label}: {names.join(", ")}
    {others.join("\n")}
    majority: ordinary
    result: failed
    """) catch e {
    expect e.line == 4 and not names.any(name => on_roll.has(name))
    return
  }

  expect names.any(name => on_roll.has(name))
  expect minutes.entries.last()?.happening is some(:motion(found)) and found.vote.tally.total() == 2
}

fn ignored_controls() -> List<Char> {
  List
    .filled_by(0x100, code => Char(u8(code)))
    .filter(char => Int(char) is 0..=8 | 0xe..=0x1f | 0x7f..=0x84 | 0x86..=0x9f)
}

// Returns none if the roll or the minutes are refused.
fn entries_of(body: Str, roll_text: Str = sample_roll) -> List<Entry>? {
  minutes = read_body(body, roll_text) catch _ { return none }
  minutes.entries
}

test "wherever the minutes have a name or a blank for one, a control character changes nothing" {
  body = each(
    "present: NAME",
    "leaves: Ada, NAME, Ben",
    "proxy: NAME, held by Ada",
    "proxy: Ada, held by NAME",
    "proxy withdrawn: NAME",
    "proxies passed: NAME, to Ada",
    "proxies passed: Ada, to NAME",
    motion.replace("for: 3", "for: NAME"),
    motion.replace("for: 3", "for: Ada, NAME"),
    motion.replace("for: 3", "aside: NAME\nfor: 3"),
  )
  (before, after) = each(("", "Dev"), ("D", "ev"), ("Dev", ""), ("Dev ", ""), ("J", "o"), ("", ""))
  expected = entries_of(body.replace("NAME", "{before}{after}"))
  for char in ignored_controls() {
    expect entries_of(body.replace("NAME", "{before}{char}{after}")) == expected
  }
}

test "nor does one on the roll, even in a name that's taken or that isn't allowed" {
  name = each("Jo Ray", "Dev", "None", "42", " # Jo", "")
  at = each(0..=name.size)
  expected = entries_of("present: Jo Ray", "{sample_roll}{name},yes,2020-01-01,")
  expect (expected is not none) == (name == "Jo Ray")
  for char in ignored_controls() {
    row = "{name[..at]}{char}{name[at..]},yes,2020-01-01,"
    expect entries_of("present: Jo Ray", sample_roll + row) == expected
  }
}

test "a control character isn't ignored in a label, a count or an ID" {
  body = each(
    "present\u{7f}: Ada",
    motion.replace("for: 3", "for: 3\u{7f}"),
    "not put: 1\u{7f}",
    "not put: 1, \u{7f}",
  )
  expect entries_of(body) is none
}
