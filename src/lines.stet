// Reads the `label: value` lines that the bylaws, the notice and the minutes are written in.
import time
import unicode

// Why a file can't be understood. There's no line if the trouble is something that's missing.
pub data Unreadable { line: Int?, message: Text }

// The label is folded, and the value is as it was written.
pub data Line { number: Int, label: Text, written_label: Text, value: Text }

// Returns the form in which labels and phrases are compared. It ignores case, spacing, and the
// invisible characters that come along with pasted text.
pub fn fold(text: Str) -> Text {
  var visible = ""
  for char in text.chars {
    if not unicode.is_default_ignorable(char) { visible.push_char(char) }
  }

  unicode.name_key(unicode.words(visible).list().join(" "))
}

fn is_unseen(char: Char) -> Bool { char.is_space() or unicode.is_default_ignorable(char) }

pub fn trim(text: Str) -> Str { unicode.trim_where(text, char => is_unseen(char)) }

// Folding can't show this, since it turns a few other letters into ASCII ones, such as ß into ss.
pub fn looks_like_ascii(text: Str) -> Bool {
  text.chars.all(char => char.utf8_size() == 1 or is_unseen(char))
}

// Leaves out blank lines and comments.
pub fn read(text: Str) -> List<Line> {
  var found = List<Line>()
  for index, written in text.lines() {
    number = index + 1
    content = trim(written)
    if content.chars.any(char => looks_like_line_end(char)) {
      fail Unreadable { line: number, message: "a line has to end with LF or CR LF" }
    }

    if content.is_empty() or content.starts_with("#") { continue }
    (label, some(value)) = content.cut(':')
      else fail Unreadable { line: number, message: `expected "label: value", or a # comment` }

    found.push(Line { number, label: fold(label), written_label: trim(label), value: trim(value) })
  }

  found
}

// An editor may show these as line breaks. What follows one would look like a line of its own, and
// yet be skipped as a part of the comment or the title before it.
fn looks_like_line_end(char: Char) -> Bool {
  char is '\r' | '\u{b}' | '\u{c}' | '\u{85}' | '\u{2028}' | '\u{2029}'
}

pub fn Line.error(self, message: Str) -> Unreadable { Unreadable { line: @number, message } }

pub fn Line.expected(self, what: Str) -> Unreadable {
  @error("\"{@label}\" needs {what}, not \"{@value}\"")
}

pub fn Line.unknown(self) -> Unreadable { @error("\"{@label}\" isn't a label in this file") }

pub fn Line.repeated(self) -> Unreadable { @error("\"{@label}\" is given twice") }

pub fn missing(label: Str) -> Unreadable {
  Unreadable { line: none, message: "there's no \"{label}\" line" }
}

// Fills a setting that may be given only once.
pub fn Line.set<T>(self, edit setting: T?, take value: T) {
  if setting is not none { fail @repeated() }
  setting = some(value)
}

pub fn Line.date(self) -> time.Date {
  time.Date.parse(@value) else fail @expected("a date such as 2027-03-01")
}

pub fn Line.yes_or_no(self) -> Bool { parse_yes_or_no(@value) else fail @expected("yes or no") }

pub fn parse_yes_or_no(text: Str) -> Bool? {
  match fold(text) {
    "yes" => true
    "no" => false
    else => none
  }
}

// Splits at commas, and leaves out the blanks.
pub fn split_list(text: Str) -> List<Text> {
  text.split(',').map(part => Text(trim(part))).filter(part => not part.is_empty())
}

pub fn says_none(text: Str) -> Bool { fold(text) == "none" }

// Tells a count of votes, even a blank or malformed one, from a list of names.
pub fn looks_like_number(text: Str) -> Bool {
  text.chars.all(char => char is '0'..='9' | '+' | '-' | '.' | ',' or is_unseen(char))
}
