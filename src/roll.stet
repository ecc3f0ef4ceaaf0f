// Reads the membership roll, which is a CSV file.
import csv
import time { Date }
import ./attendance { MemberId }
import ./lines { Unreadable, fold }

pub data Member { name: Text, is_voting: Bool, first_day: Date, last_day: Date? }

pub data Roll {
  members: List<Member>,
  ids: Map<Text, MemberId>,  // by name_key
}

// Returns the form in which members' names are compared. Word processors change apostrophes.
pub fn name_key(name: Str) -> Text {
  folded = fold(name)
  if folded.is_ascii() { return folded }  // This spares most names three copies.
  folded.replace("\u{2018}", "'").replace("\u{2019}", "'").replace("\u{2bc}", "'")
}

pub fn Member.has_vote_on(self, day: Date) -> Bool {
  claim if not @is_voting or day < @first_day { not result }
  claim if @last_day is some(last) and day > last { not result }

  // Nor is anyone left out, which would lower the quorum.
  claim result == is_voter(self, day)

  @is_voting and @first_day <= day <= (@last_day else day)
}

pub fn read(text: Str) -> Roll {
  read_rows(text) catch csv.ParseError(problem) {
    fail Unreadable { line: problem.line, message: "{problem.kind.message()}" }
  }
}

fn read_rows(text: Str) -> Roll {
  var rows = csv.named_reader(text, ',')
  check_quotes(rows, rows.names)
  rows.rename_columns(name => fold(name))

  var roll = Roll { members: [], ids: Map() }
  while next_row(edit rows) {
    if rows.row.all(each => each.is_blank()) { continue }
    member = read_member(rows)
    key = name_key(member.name)
    if roll.ids.has(key) { fail row_error(rows, "{member.name} is on the roll twice") }
    roll.ids[key] = roll.members.size
    roll.members.push(member)
  }

  if roll.members.is_empty() {
    fail Unreadable { line: none, message: "there are no members" }
  }

  roll
}

fn next_row(edit rows: csv.Reader) -> Bool {
  has_row = rows.next() catch problem {
    // This is what comes of stray quotes in different columns.
    if problem.kind is :wrong_cell_count { check_quotes(rows, rows.row) }
    fail problem
  }

  if has_row { check_quotes(rows, rows.row) }
  has_row
}

// Two stray quotes, such as ditto marks, are valid CSV, and make one cell of all that's between.
fn check_quotes(row: csv.Reader, cells: [Text]) {
  if cells.any(each => may_hold_row(each)) {
    fail row_error(row, `a stray quote (") may be hiding rows inside this one`)
  }
}

const cell_ends = ascii_set(",\r\n")

fn may_hold_row(text: Str) -> Bool {
  if not text.has('\n') and not text.has('\r') { return false }
  pieces = text.split_in(cell_ends)
  pieces.any(piece => lines.parse_yes_or_no(piece) is not none)
    and pieces.any(piece => Date.parse(lines.trim(piece)) is not none)
}

fn read_member(row: csv.Reader) -> Member {
  name = cell(row, "name")
  if name.starts_with("#") { fail row_error(row, "the roll can't have # comments") }

  // The minutes separate names with commas, and give a count of votes as a number.
  if name.has(',') or lines.looks_like_number(name) {
    fail row_error(row, "a name can't be blank, be a number or have a comma")
  }

  if lines.says_none(name) {
    fail row_error(row, `a name can't be "None", which means nobody in the minutes`)
  }

  is_voting =
    lines.parse_yes_or_no(cell(row, "voting")) else fail row_error(row, `"voting" needs yes or no`)
  first_day = date_cell(row, "first day") else fail row_error(row, `"first day" is blank`)
  last_day = date_cell(row, "last day")
  if last_day is some(last) and last < first_day {
    fail row_error(row, `"last day" is before "first day"`)
  }

  Member { name, is_voting, first_day, last_day }
}

fn cell(row: csv.Reader, column: Str) -> Text {
  lines.trim(row.get(column)
    else fail Unreadable { line: none, message: "there's no \"{column}\" column" })
}

// Returns none for a blank cell.
fn date_cell(row: csv.Reader, column: Str) -> Date? {
  text = cell(row, column)
  if text.is_empty() { return none }
  date = Date.parse(text)
    else fail row_error(row, "\"{column}\" needs a date such as 2027-03-01, not \"{text}\"")
  date
}

fn row_error(row: csv.Reader, message: Str) -> Unreadable { Unreadable { line: row.line, message } }

// The rest of this file states the rule for the claims.

pub spec fn is_voter(member: Member, day: Date) -> Bool {
  has_left = member.last_day is some(last) and last < day
  member.is_voting and not day < member.first_day and not has_left
}
