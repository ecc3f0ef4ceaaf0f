// Reads the membership roll, which is a CSV file.
import csv
import time { Date }
import ./attendance { MemberId }
import ./lines { Unreadable, fold }
import ./names
import ./stray_quotes { may_hide_rows }

pub data Member { name: Text, is_voting: Bool, first_day: Date, last_day: Date? }

pub data Roll {
  members: List<Member>,
  ids: Map<Text, MemberId>,  // by names.key
}

pub fn Member.has_vote_on(self, day: Date) -> Bool {
  claim if not @is_voting or day < @first_day { not result }
  claim if @last_day is some(last) and day > last { not result }

  // Nor is anyone left out, which would lower the quorum.
  claim result == is_voter(self, day)

  @is_voting and @first_day <= day <= (@last_day else day)
}

pub fn read(text: Str) -> Roll {
  read_records(text) catch csv.ParseError(problem) {
    fail Unreadable { line: problem.line, message: "{problem.kind.message()}" }
  }
}

// A misfit has the wrong number of cells, which is what comes of stray quotes in different columns.
type RecordKind = header | row | misfit(csv.ParseError)

fn read_records(text: Str) -> Roll {
  var reader = csv.named_reader(text, ',')
  header = copy reader.names
  reader.rename_columns(name => fold(name))

  var roll = Roll { members: [], ids: Map() }, kind = RecordKind.header
  loop {
    (line, columns) = (reader.line, reader.names[..])
    cells = if kind is :header { header[..] } else { reader.row[..] }
    check_quotes(line, columns, cells)
    match kind {
      :header => {}
      :row => roll.add(Row { line, columns, cells })
      :misfit(problem) => fail problem
    }

    kind = next_record(edit reader) else break
  }

  if roll.members.is_empty() {
    fail Unreadable { line: none, message: "there are no members" }
  }

  roll
}

fn next_record(edit reader: csv.Reader) -> RecordKind? {
  has_row = reader.next() catch problem {
    if problem.kind is :wrong_cell_count { return :misfit(problem) }
    fail problem
  }

  if has_row { :row } else { none }
}

fn check_quotes(line: Int, columns: [Text], record: [Text]) {
  if may_hide_rows(record, columns.size, cells => parse_member(Row { line, columns, cells })) {
    fail Unreadable { line, message: `a stray quote (") may be hiding rows inside this one` }
  }
}

type Row { line: Int, columns: [Text], cells: [Text] }

fn Roll.add(edit self, row: Row) {
  if row.cells.all(each => each.is_blank()) { return }
  member = read_member(row)
  key = names.key(member.name)
  if @ids.has(key) { fail row_error(row, "{member.name} is on the roll twice") }
  @ids[key] = @members.size
  @members.push(member)
}

fn parse_member(row: Row) -> Member? {
  read_member(row) catch _ { return none }
}

fn read_member(row: Row) -> Member {
  name = cell(row, "name")
  if names.refusal(name) is some(reason) { fail row_error(row, reason) }

  is_voting =
    lines.parse_yes_or_no(cell(row, "voting")) else fail row_error(row, `"voting" needs yes or no`)
  first_day = date_cell(row, "first day") else fail row_error(row, `"first day" is blank`)
  last_day = date_cell(row, "last day")
  if last_day is some(last) and last < first_day {
    fail row_error(row, `"last day" is before "first day"`)
  }

  Member { name, is_voting, first_day, last_day }
}

fn cell(row: Row, column: Str) -> Text {
  at = row.columns.find_where(each => each == column)
    else fail Unreadable { line: none, message: "there's no \"{column}\" column" }
  lines.trim(row.cells.get(at) else fail row_error(row, "there's no \"{column}\" cell"))
}

// Returns none for a blank cell.
fn date_cell(row: Row, column: Str) -> Date? {
  text = cell(row, column)
  if text.is_empty() { return none }
  date = Date.parse(text)
    else fail row_error(row, "\"{column}\" needs a date such as 2027-03-01, not \"{text}\"")
  date
}

fn row_error(row: Row, message: Str) -> Unreadable { Unreadable { line: row.line, message } }

// The rest of this file states the rule for the claims.

pub spec fn is_voter(member: Member, day: Date) -> Bool {
  has_left = member.last_day is some(last) and last < day
  member.is_voting and not day < member.first_day and not has_left
}
