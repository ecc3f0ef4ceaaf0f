// Reads the minutes, whose lines are in the order that things happened.
import time { Date }
import ./attendance { Event, MemberId }
import ./bylaws { Bylaws, NamedMajority }
import ./lines { Line, fold }
import ./names
import ./notice { ItemIndex, Notice }
import ./roll { Roll }
import ./voting { Count, Outcome, Tally, Vote }

// The item that a motion is about. Unless it's an amendment, it's the vote on that item.
pub data Subject { item: ItemIndex, is_amendment: Bool }

pub data Motion { title: Text, subject: Subject?, majority_name: Text, vote: Vote }

pub type Happening =
  | event(Event)
  | motion(Motion)
  | not_put(ItemIndex)
  | stranger(MemberId)  // the first mention of a name that isn't on the roll

pub data Entry { line: Int, happening: Happening }

pub data Minutes {
  date: Date,
  entries: List<Entry>,
  // By MemberId. Strangers get the ids after the roll's, so that they can be followed as people who
  // have no vote, and a misspelled name doesn't stop the rest from being checked.
  names: List<Text>,
}

type Reader {
  rules: read Bylaws,
  notice: read Notice,
  names: List<Text>,
  ids: Map<Text, MemberId>,  // by names.key
  first_stranger: MemberId,
  entries: List<Entry> = [],
}

// A motion whose result hasn't been read yet.
type Draft {
  opening: Line,
  subject: Subject? = none,
  majority: NamedMajority? = none,
  aside: Set<MemberId> = Set(),
  in_favor: Count? = none,
  against: Count? = none,
  abstaining: Count? = none,
  named: List<MemberId> = [],
}

// The lines that belong in a motion, and nowhere else.
type MotionLine = item | amends | majority | aside | in_favor | against | abstain | outcome

table motion_line(label: Str) -> MotionLine? {
  "item"     => :item
  "amends"   => :amends
  "majority" => :majority
  "aside"    => :aside
  "for"      => :in_favor
  "against"  => :against
  "abstain"  => :abstain
  "result"   => :outcome
  else       => none
}

pub fn read(text: Str, roll: Roll, rules: Bylaws, notice: Notice) -> Minutes {
  var reader = Reader {
    rules,
    notice,
    names: roll.members.map(member => member.name),
    ids: roll.ids,
    first_stranger: roll.members.size,
  }

  var date: Date? = none, open: Draft? = none

  for line in lines.read(text) {
    if edit open is some(draft) {
      // An arrival here would leave it unclear whether it came before the vote.
      kind = motion_line(line.label) else fail draft.interrupted_by(line)
      if reader.read_motion_line(line, kind, edit draft) is some(motion) {
        reader.add(draft.opening, :motion(motion))
        open = none
      }
    } else if motion_line(line.label) is not none {
      fail line.error("\"{line.label}\" belongs in a motion, which ends at its \"result\" line")
    } else {
      match line.label {
        "motion" => open = Draft { opening: line }
        "date" => line.set(edit date, line.date())
        "not put" => reader.read_not_put(line)
        else => reader.read_attendance_line(line)
      }
    }
  }

  if open is some(draft) { fail draft.missing("result") }
  Minutes {
    date: date else fail lines.missing("date"),
    entries: reader.entries,
    names: reader.names,
  }
}

fn Reader.add(edit self, line: Line, take happening: Happening) {
  @entries.push(Entry { line: line.number, happening })
}

fn Reader.read_not_put(edit self, line: Line) {
  ids = lines.split_list(line.value)
  if ids.is_empty() { fail line.expected("a list of items' IDs") }
  items = Set.of(ids.map(id => @notice.find_item(line, id)))
  for item in items { @add(line, :not_put(item)) }
}

fn Reader.read_attendance_line(edit self, line: Line) {
  events: List<Event> = match line.label {
    "present" | "arrives" => @people(line).map(member => :arrive(member))
    "leaves" => @people(line).map(member => :leave(member))
    "proxy" => [@read_proxy(line)]
    "proxy withdrawn" => @people(line).map(member => :withdraw_proxy(member))
    "proxies passed" => [@read_passing(line)]
    else => fail line.unknown()
  }

  if events.is_empty() { fail line.expected("a list of names") }
  for event in events { @add(line, :event(event)) }
}

fn Reader.read_proxy(edit self, line: Line) -> Event {
  (giver, holder) =
    names.parse_pair(line.value, "held by") else fail line.expected(`"NAME, held by NAME"`)
  :give_proxy(@person(line, giver), @person(line, holder))
}

fn Reader.read_passing(edit self, line: Line) -> Event {
  (from, to) = names.parse_pair(line.value, "to") else fail line.expected(`"NAME, to NAME"`)
  :pass_proxies(@person(line, from), @person(line, to))
}

// Returns the motion if this line ends it.
fn Reader.read_motion_line(edit self, line: Line, kind: MotionLine, edit draft: Draft) -> Motion? {
  match kind {
    :item | :amends => {
      if draft.subject is not none {
        fail line.error(`a motion can have only one "item" or "amends" line`)
      }

      item = @notice.find_item(line, line.value)
      draft.subject = Subject { item, is_amendment: kind is :amends }
    }
    :majority => line.set(edit draft.majority, @rules.find_majority(line))
    :aside => if not lines.says_none(line.value) { draft.aside.extend(@people(line)) }
    :in_favor => line.set(edit draft.in_favor, @read_votes(line, edit draft.named))
    :against => line.set(edit draft.against, @read_votes(line, edit draft.named))
    :abstain => line.set(edit draft.abstaining, @read_votes(line, edit draft.named))
    :outcome => return draft.finish(line)
  }

  none
}

// Reads a count, or else the names of the members whose votes they are, which it adds to `named`.
fn Reader.read_votes(edit self, line: Line, edit named: List<MemberId>) -> Count {
  if lines.says_none(line.value) { return 0 }
  if lines.looks_like_number(line.value) {
    return parse_count(line.value) else fail line.expected("a whole number or names from the roll")
  }

  // Words such as "all" would otherwise count as one vote, by a stranger.
  voters = @people(line)
  if voters.all(voter => @is_stranger(voter)) {
    fail line.expected("a number or names from the roll")
  }

  named.extend(voters)
  voters.size
}

fn parse_count(digits: Str) -> Count? { Count.of(try digits.parse_digits(10)) }

fn Draft.finish(self, result_line: Line) -> Motion {
  recorded =
    Outcome.from_name(fold(result_line.value)) else fail result_line.expected("carried or failed")
  majority = @majority else fail @missing("majority")
  tally = Tally {
    in_favor: @in_favor else fail @missing("for"),
    against: @against else fail @missing("against"),
    abstaining: @abstaining,
  }

  Motion {
    title: @opening.value,
    subject: @subject,
    majority_name: majority.name,
    vote: Vote { majority: majority.rule, aside: @aside, tally, named: @named, recorded },
  }
}

fn Draft.missing(self, label: Str) -> lines.Unreadable {
  @opening.error("this motion has no \"{label}\" line")
}

fn Draft.interrupted_by(self, line: Line) -> lines.Unreadable {
  line.error(
    "\"{line.label}\" can't come between the motion on line {@opening.number} and its \"result\" line"
  )
}

fn Reader.people(edit self, line: Line) -> List<MemberId> {
  names.split(line.value).map(name => @person(line, name))
}

fn Reader.person(edit self, line: Line, name: Str) -> MemberId {
  key = names.key(name)
  if @ids.get(key) is some(known) { return known }

  stranger = @names.size
  @names.push(name)
  @ids[key] = stranger
  @add(line, :stranger(stranger))
  stranger
}

// Strangers get the ids after the roll's.
fn Reader.is_stranger(self, person: MemberId) -> Bool { person >= @first_stranger }
