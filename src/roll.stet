// Reads the membership roll, which is a CSV file.
import csv
import time { Date }
import ./attendance { MemberId }
import ./lines { Unreadable, fold }
import ./names

pub data Member { name: Text, is_voting: Bool, first_day: Date, last_day: Date? }

pub data Roll {
  members: List<Member>,
  ids: Map<Text, MemberId>,  // by names.key
}

pub fn Member.has_vote_on(self, day: Date) -> Bool {
  claim if not @is_voting or day < @first_day { not result }
  claim if @last_day is some(last) and day > last { not result }

  // Nor is anyone left out, which would lower the quorum.
  claim result == is_voter(self, day)

  @is_voting and @first_day <= day <= (@last_day else day)
}

pub fn read(text: Str) -> Roll {
  read_rows(text) catch csv.ParseError(problem) {
    fail Unreadable { line: problem.line, message: "{problem.kind.message()}" }
  }
}

type Row { line: Int, columns: [Text], cells: [Text] }

fn current_row(rows: csv.Reader) -> Row {
  Row { line: rows.line, columns: rows.names, cells: rows.row }
}

fn read_rows(text: Str) -> Roll {
  var rows = csv.named_reader(text, ',')
  header = copy rows.names
  rows.rename_columns(name => fold(name))
  check_quotes(Row { ..current_row(rows), cells: header })

  var roll = Roll { members: [], ids: Map() }
  while advance(edit rows) {
    row = current_row(rows)
    if row.cells.all(each => each.is_blank()) { continue }
    check_quotes(row)
    member = read_member(row)
    key = names.key(member.name)
    if roll.ids.has(key) { fail row_error(row, "{member.name} is on the roll twice") }
    roll.ids[key] = roll.members.size
    roll.members.push(member)
  }

  if roll.members.is_empty() {
    fail Unreadable { line: none, message: "there are no members" }
  }

  roll
}

fn advance(edit rows: csv.Reader) -> Bool {
  rows.next() catch problem {
    // This is what comes of stray quotes in different columns.
    if problem.kind is :wrong_cell_count { check_quotes(current_row(rows)) }
    fail problem
  }
}

// Two stray quotes, such as ditto marks, are valid CSV, and make one cell of all that's between.
fn check_quotes(row: Row) {
  spanning = row.cells.filter(each => each.has('\n') or each.has('\r'))
  if spanning.is_empty() { return }
  if spanning.any(each => may_hold_row(each)) or may_join_rows(row) {
    fail row_error(row, `a stray quote (") may be hiding rows inside this one`)
  }
}

const line_ends = ascii_set("\r\n")
const cell_ends = ascii_set(",\r\n")

fn may_hold_row(text: Str) -> Bool {
  pieces = text.split_in(cell_ends)
  pieces.any(piece => lines.parse_yes_or_no(piece) is not none)
    and pieces.any(piece => Date.parse(lines.trim(piece)) is not none)
}

// A hidden row needn't lie within one cell. So this reads the row again with no quotes, to see if
// it becomes several rows of the full width, one of which is some other member.
fn may_join_rows(row: Row) -> Bool {
  unquoted = row.cells.join(",")
  full_rows = unquoted.split_in(line_ends)
    .map(line => line.split(',').map(piece => Text(piece)))
    .filter(cells => cells.size == row.columns.size)
  if full_rows.size < 2 { return false }

  shown = parse_member(row)
  full_rows.any(cells => parse_member(Row { ..row, cells }) is some(member) and shown != member)
}

fn parse_member(row: Row) -> Member? {
  read_member(row) catch _ { return none }
}

fn read_member(row: Row) -> Member {
  name = cell(row, "name")
  if names.refusal(name) is some(reason) { fail row_error(row, reason) }

  is_voting =
    lines.parse_yes_or_no(cell(row, "voting")) else fail row_error(row, `"voting" needs yes or no`)
  first_day = date_cell(row, "first day") else fail row_error(row, `"first day" is blank`)
  last_day = date_cell(row, "last day")
  if last_day is some(last) and last < first_day {
    fail row_error(row, `"last day" is before "first day"`)
  }

  Member { name, is_voting, first_day, last_day }
}

fn cell(row: Row, column: Str) -> Text {
  at = row.columns.find_where(each => each == column)
    else fail Unreadable { line: none, message: "there's no \"{column}\" column" }
  lines.trim(row.cells.get(at) else fail row_error(row, "there's no \"{column}\" cell"))
}

// Returns none for a blank cell.
fn date_cell(row: Row, column: Str) -> Date? {
  text = cell(row, column)
  if text.is_empty() { return none }
  date = Date.parse(text)
    else fail row_error(row, "\"{column}\" needs a date such as 2027-03-01, not \"{text}\"")
  date
}

fn row_error(row: Row, message: Str) -> Unreadable { Unreadable { line: row.line, message } }

// The rest of this file states the rule for the claims.

pub spec fn is_voter(member: Member, day: Date) -> Bool {
  has_left = member.last_day is some(last) and last < day
  member.is_voting and not day < member.first_day and not has_left
}
