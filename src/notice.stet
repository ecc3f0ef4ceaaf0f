// Reads the notice of a meeting and its agenda, and says whether it went out in time.
import time { Date }
import ./bylaws { Bylaws, NoticePeriod }
import ./lines { Line }

// An item's position on the agenda.
pub type ItemIndex = Size

pub data Item {
  id: Text,  // in lower case
  title: Text,
  line: Int,
  majority: Text? = none,  // none for an item that's for discussion
  sent: Date? = none,      // its `announced` line, or none if it went out with the notice
}

pub data Notice {
  kind: Text,
  period: NoticePeriod,  // what the bylaws ask for this kind of meeting
  sent: Date,
  sent_line: Int,
  meeting_date: Date,
  meeting_date_line: Int,
  items: List<Item>,
  indexes: Map<Text, ItemIndex>,  // by ID
}

pub fn read(text: Str, rules: Bylaws) -> Notice {
  var meeting: (Text, NoticePeriod)? = none, sent: (Date, Int)? = none, date: (Date, Int)? = none
  var items = List<Item>(), indexes = Map<Text, ItemIndex>()
  for line in lines.read(text) {
    match line.label {
      "meeting" => {
        kind = lines.fold(line.value)
        period = rules.notice_periods.get(kind)
          else fail line.error("the bylaws have no \"{kind} notice\" line")
        line.set(edit meeting, (kind, period))
      }
      "sent" => line.set(edit sent, (line.date(), line.number))
      "date" => line.set(edit date, (line.date(), line.number))
      "majority" | "announced" => {
        edit item = items.last() else fail line.error("\"{line.label}\" belongs below an item")
        if line.label == "majority" {
          line.set(edit item.majority, rules.find_majority(line).name)
        } else {
          line.set(edit item.sent, line.date())
        }
      }
      else => {
        item = read_item(line)
        if indexes.has(item.id) { fail line.repeated() }
        indexes[item.id] = items.size
        items.push(item)
      }
    }
  }

  (kind, period) = meeting else fail lines.missing("meeting")
  (sent_on, sent_line) = sent else fail lines.missing("sent")
  (meeting_date, meeting_date_line) = date else fail lines.missing("date")
  Notice { kind, period, sent: sent_on, sent_line, meeting_date, meeting_date_line, items, indexes }
}

fn read_item(line: Line) -> Item {
  ("item", rest) = line.label.cut(' ') else fail line.unknown()
  id = rest else fail line.error(`an item needs an ID, as in "item 4a: TITLE"`)
  is_well_formed = id.bytes.all(byte => byte is 'a'..='z' | '0'..='9' | '.')
  if not is_well_formed or not lines.looks_like_ascii(line.written_label) {
    fail line.error("\"{line.written_label}\" needs an ID of ASCII letters, digits and dots")
  }

  if line.value.is_empty() { fail line.expected("a title") }
  Item { id, title: line.value, line: line.number }
}

// Reads an ID on a line of the minutes.
pub fn Notice.find_item(self, line: Line, id: Str) -> ItemIndex {
  if id.is_empty() { fail line.expected("an item's ID") }
  if lines.looks_like_ascii(id) and @indexes.get(lines.fold(id)) is some(index) { return index }
  fail line.error("the notice has no item \"{id}\"")
}

pub fn Notice.sent_on(self, item: Item) -> Date { item.sent else @sent }

pub fn Notice.is_short(self, held: Date) -> Bool {
  claim result == not is_in_time(@sent.day_number(), held.day_number(), @period)

  is_late(@sent, held, @period)
}

// Counts days as the bylaws do. Returns none if the notice was sent after the meeting.
pub fn days_given(sent: Date, held: Date, period: NoticePeriod) -> Int? {
  // It's the longest period that this notice would have been in time for.
  claim every days: Size {
    (result is some(given) and days <= given)
      == is_in_time(sent.day_number(), held.day_number(), NoticePeriod { ..period, days })
  }

  claim if result is some(given) { given >= 0 }

  days = time.days_between(sent, held)
  if days < 0 { return none }
  if period.in_clear_days and days > 0 { days - 1 } else { days }
}

pub fn is_late(sent: Date, held: Date, period: NoticePeriod) -> Bool {
  claim result == not is_in_time(sent.day_number(), held.day_number(), period)

  // Whatever the bylaws say, nobody was told in time by a notice that came after the meeting.
  claim if sent.day_number() > held.day_number() { result }

  given = days_given(sent, held, period) else return true
  given < period.days
}

pub spec fn is_in_time(sent: Int, held: Int, period: NoticePeriod) -> Bool {
  if period.in_clear_days and period.days > 0 {
    sent + period.days < held
  } else {
    sent + period.days <= held
  }
}
