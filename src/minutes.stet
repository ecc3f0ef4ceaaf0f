// Reads the minutes, whose lines are in the order that things happened.
import time { Date }
import ./attendance { Event, MemberId }
import ./bylaws { Bylaws }
import ./lines { Line, fold }
import ./names
import ./notice { ItemIndex, Notice }
import ./roll { Roll }
import ./voting { Count, Outcome, Tally, Vote }

// The item that a motion is about. Unless it's an amendment, it's the vote on that item.
pub data Subject { item: ItemIndex, is_amendment: Bool }

pub data Motion { title: Text, subject: Subject?, majority_name: Text, vote: Vote }

pub type Happening =
  | event(Event)
  | motion(Motion)
  | not_put(ItemIndex)
  | stranger(MemberId)  // the first mention of a name that isn't on the roll

pub data Entry { line: Int, happening: Happening }

pub data Minutes {
  date: Date,
  entries: List<Entry>,
  // By MemberId. Strangers get the ids after the roll's, so that they can be followed as people who
  // have no vote, and a misspelled name doesn't stop the rest from being checked.
  names: List<Text>,
}

type Reader {
  names: List<Text>,
  ids: Map<Text, MemberId>,
  first_stranger: MemberId,
  entries: List<Entry> = [],
}

// A motion whose result hasn't been read yet.
type Draft {
  opening: Line,
  subject: Subject? = none,
  majority_name: Text? = none,
  aside: Set<MemberId> = Set(),
  in_favor: Count? = none,
  against: Count? = none,
  abstaining: Count? = none,
  named: List<MemberId> = [],
}

pub fn read(text: Str, members: Roll, rules: Bylaws, notice: Notice) -> Minutes {
  var reader = Reader {
    names: members.members.map(member => member.name),
    ids: members.ids,
    first_stranger: members.members.size,
  }

  var date: Date? = none, open: Draft? = none

  for line in lines.read(text) {
    if edit open is some(draft) {
      if line.label == "result" {
        reader.add(draft.opening, :motion(draft.finish(line, rules)))
        open = none
      } else {
        reader.read_motion_line(line, edit draft, rules, notice)
      }
    } else if line.label == "motion" {
      open = Draft { opening: line }
    } else if line.label == "date" {
      line.set(edit date, line.date())
    } else if line.label == "not put" {
      for item in read_items(line, notice) { reader.add(line, :not_put(item)) }
    } else {
      reader.read_attendance_line(line)
    }
  }

  if open is some(draft) { fail draft.missing("result") }
  Minutes {
    date: date else fail lines.missing("date"),
    entries: reader.entries,
    names: reader.names,
  }
}

fn Reader.add(edit self, line: Line, take happening: Happening) {
  @entries.push(Entry { line: line.number, happening })
}

fn read_items(line: Line, notice: Notice) -> Set<ItemIndex> {
  ids = lines.split_list(line.value)
  if ids.is_empty() { fail line.expected("a list of items' IDs") }
  Set.of(ids.map(id => notice.find_item(line, id)))
}

fn Reader.read_attendance_line(edit self, line: Line) {
  events: List<Event> = match line.label {
    "present" | "arrives" => @people(line).map(member => :arrive(member))
    "leaves" => @people(line).map(member => :leave(member))
    "proxy" => [@read_proxy(line)]
    "proxy withdrawn" => @people(line).map(member => :withdraw_proxy(member))
    "proxies passed" => [@read_passing(line)]
    "item" | "amends" | "majority" | "aside" | "for" | "against" | "abstain" | "result" =>
      fail line.error("\"{line.label}\" belongs in a motion, which ends at its \"result\" line")
    else => fail line.unknown()
  }

  if events.is_empty() { fail line.expected("a list of names") }
  for event in events { @add(line, :event(event)) }
}

fn Reader.read_proxy(edit self, line: Line) -> Event {
  (giver, holder) =
    names.parse_pair(line.value, "held by") else fail line.expected(`"NAME, held by NAME"`)
  :give_proxy(@person(line, giver), @person(line, holder))
}

fn Reader.read_passing(edit self, line: Line) -> Event {
  (from, to) = names.parse_pair(line.value, "to") else fail line.expected(`"NAME, to NAME"`)
  :pass_proxies(@person(line, from), @person(line, to))
}

fn Reader.read_motion_line(
  edit self,
  line: Line,
  edit draft: Draft,
  rules: Bylaws,
  notice: Notice,
) {
  match line.label {
    "item" | "amends" => {
      if draft.subject is not none {
        fail line.error(`a motion can have only one "item" or "amends" line`)
      }

      item = notice.find_item(line, line.value)
      draft.subject = Subject { item, is_amendment: line.label == "amends" }
    }
    "majority" => line.set(edit draft.majority_name, rules.majority_name(line))
    "aside" => if not lines.says_none(line.value) { draft.aside.extend(@people(line)) }
    "for" => line.set(edit draft.in_favor, @read_votes(line, edit draft.named))
    "against" => line.set(edit draft.against, @read_votes(line, edit draft.named))
    "abstain" => line.set(edit draft.abstaining, @read_votes(line, edit draft.named))
    // An arrival here would leave it unclear whether it came before the vote.
    else => fail line.error(
      "\"{line.label}\" can't come between the motion on line {draft.opening.number} and its \"result\" line"
    )
  }
}

// Reads a count, or else the names of the members whose votes they are, which it adds to `named`.
fn Reader.read_votes(edit self, line: Line, edit named: List<MemberId>) -> Count {
  if lines.says_none(line.value) { return 0 }
  if lines.looks_like_number(line.value) {
    return parse_count(line.value) else fail line.expected("a whole number or names from the roll")
  }

  voters = @people(line)
  if voters.all(voter => voter >= @first_stranger) {
    fail line.expected("a number or names from the roll")
  }

  named.extend(voters)
  voters.size
}

fn parse_count(digits: Str) -> Count? { Count.of(try digits.parse_digits(10)) }

fn Draft.finish(self, result_line: Line, rules: Bylaws) -> Motion {
  recorded =
    Outcome.from_name(fold(result_line.value)) else fail result_line.expected("carried or failed")
  majority_name = @majority_name else fail @missing("majority")
  majority = rules.majorities.get(majority_name) else panic("the name was checked as it was read")
  tally = Tally {
    in_favor: @in_favor else fail @missing("for"),
    against: @against else fail @missing("against"),
    abstaining: @abstaining,
  }

  Motion {
    title: @opening.value,
    subject: @subject,
    majority_name,
    vote: Vote { majority, aside: @aside, tally, named: @named, recorded },
  }
}

fn Draft.missing(self, label: Str) -> lines.Unreadable {
  @opening.error("this motion has no \"{label}\" line")
}

fn Reader.people(edit self, line: Line) -> List<MemberId> {
  names.split(line.value).map(name => @person(line, name))
}

fn Reader.person(edit self, line: Line, name: Str) -> MemberId {
  key = names.key(name)
  if @ids.get(key) is some(known) { return known }

  stranger = @names.size
  @names.push(name)
  @ids[key] = stranger
  @add(line, :stranger(stranger))
  stranger
}
