// What counts as a member's name, on the roll and in the minutes, and when two names are the same.
//
// Like a label, a name is compared without its case, its spacing and invisible characters. Unlike a
// label, it's also compared without control characters, and with one apostrophe and one letter i.
import unicode
import ./lines { fold }

// Says why the roll can't have this name. The minutes have to be able to tell each name from a list
// of names, from a count of votes and from `none`.
pub fn refusal(name: Str) -> Str? {
  visible = lines.trim(without_controls(name))
  if visible.starts_with("#") { return "the roll can't have # comments" }
  if name.has(',') or lines.looks_like_number(visible) {
    return "a name can't be blank, be a number or have a comma"
  }

  if lines.says_none(visible) {
    return `a name can't be "None", which means nobody in the minutes`
  }

  none
}

// Reads a list of names in the minutes, leaving out any blanks.
pub fn split(text: Str) -> List<Text> {
  var found = lines.split_list(text)
  found.retain(name => not is_blank(name))
  found
}

// Reads "NAME, PHRASE NAME".
pub fn parse_pair(text: Str, phrase: Str) -> (Text, Text)? {
  [first, rest] = split(text) else return none
  words = unicode.words(rest).list()
  name_start = phrase.words().count()
  if words.size <= name_start or fold(words[..name_start].join(" ")) != phrase { return none }
  second = words[name_start..].join(" ")
  if is_blank(second) { return none }
  (first, second)
}

fn is_blank(name: Str) -> Bool { lines.trim(without_controls(name)).is_empty() }

// Returns the form in which names are compared. Word processors change apostrophes.
pub fn key(name: Str) -> Text {
  folded = fold(without_controls(name))
  if folded.is_ascii() { return folded }  // This spares most names several copies.
  with_plain_i(folded).replace("\u{2018}", "'").replace("\u{2019}", "'").replace("\u{2bc}", "'")
}

// Keeps the control characters that count as a space or a line break.
fn without_controls(name: Str) -> Text {
  var kept = ""
  for char in name.chars {
    if char is not '\u{0}'..='\u{1f}' | '\u{7f}'..='\u{9f}' or char.is_space() {
      kept.push_char(char)
    }
  }

  kept
}

const dot_above: Char = '\u{307}'

// Turkish pairs I with ı, and İ with i. Folding leaves ı alone, and makes İ an i and a dot above.
fn with_plain_i(take folded: Text) -> Text {
  if not folded.chars.any(char => char == 'ı' or char == dot_above) { return folded }

  var plain = "", is_on_i = false
  for char in unicode.nfd(folded.replace("ı", "i")).chars {
    if is_on_i and char == dot_above { continue }
    plain.push_char(char)
    is_on_i = char == 'i' or (is_on_i and goes_before_dot(char))
  }

  unicode.nfc(plain)
}

// Normalizing moves some accents, such as those below a letter, in between İ's i and its dot.
fn goes_before_dot(char: Char) -> Bool {
  not unicode.is_letter(char) and unicode.nfd("{dot_above}{char}") == "{char}{dot_above}"
}
