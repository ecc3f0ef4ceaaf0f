// Looks for rows of the roll that stray quotes have hidden. Two of them, such as ditto marks, are
// valid CSV, and make one cell of all that's between.
import time { Date }
import ./lines

const line_ends = ascii_set("\r\n")
const cell_ends = ascii_set(",\r\n")

// `width` is the number of columns. `parse_member` returns none unless cells are correctly filled
// in.
pub fn may_hide_rows<Member: Equal>(
  cells: [Text],
  width: Size,
  parse_member: fn([Text]) -> Member?,
) -> Bool {
  spanning = cells.filter(cell => cell.has('\n') or cell.has('\r'))
  if spanning.is_empty() { return false }
  if spanning.any(cell => may_hold_row(cell)) { return true }

  // A hidden row needn't lie within one cell, so see whether there's another member without quotes.
  rows = unquoted_rows(cells, width)
  if rows.size < 2 { return false }
  shown = parse_member(cells)
  rows.any(row => parse_member(row) is some(member) and shown != member)
}

// Every member's row has a yes or a no, and a date.
fn may_hold_row(cell: Str) -> Bool {
  pieces = cell.split_in(cell_ends)
  pieces.any(piece => lines.parse_yes_or_no(piece) is not none)
    and pieces.any(piece => Date.parse(lines.trim(piece)) is not none)
}

// Reads the cells again as if they had no quotes, and keeps the rows of the full width.
fn unquoted_rows(cells: [Text], width: Size) -> List<List<Text>> {
  unquoted = cells.join(",")
  unquoted.split_in(line_ends)
    .map(line => line.split(',').map(piece => Text(piece)))
    .filter(row => row.size == width)
}
