// The parts of a generated meeting. Each has few values, so that they often coincide.

// In the order of the roll, which the stranger isn't on.
pub table Person | is_eligible: Bool {
  former         | false
  ada            | true
  ben            | true
  intern         | false
  cleo           | true
  dev            | true
  future         | false
  esi            | true
  stranger       | false
}

pub table Fraction | words: Str      | shown: Str         | top: Int | bottom: Int | is_strict: Bool {
  over_half        | "more than 1/2" | "more than 1/2"    | 1        | 2           | true
  half             | "at least 50%"  | "at least 50/100"  | 1        | 2           | false
  two_thirds       | "at least 2/3"  | "at least 2/3"     | 2        | 3           | false
  over_40          | "more than 40%" | "more than 40/100" | 2        | 5           | true
}

pub table Whole | words: Str {
  cast          | "votes for and against"
  recorded      | "votes and abstentions"
  present       | "members present"
  everyone      | "all members"
}

pub type Few = Int where 0 <= it <= 2
pub type Heads = Int where 0 <= it <= 6
pub type People = List<Person> where it.size <= 3

pub type Part = share(Fraction) | heads(Heads)
pub type Quorum = one(Part) | both(Part, Part) | either(Part, Part)

pub data Period { days: Few, in_clear_days: Bool }

pub data Rules {
  notice_period: Period,
  quorum: Quorum,
  proxies_count: Bool,
  aside_counts: Bool,
  proxy_limit: Few?,
  may_pass_on: Bool?,  // none if the bylaws don't say
  majority: Fraction,
  whole: Whole,
}

// The meeting is always held on the first of March.
pub table Day | date: Str {
  feb_25      | "2027-02-25"
  feb_26      | "2027-02-26"
  feb_27      | "2027-02-27"
  feb_28      | "2027-02-28"
  mar_1       | "2027-03-01"
  mar_2       | "2027-03-02"
}

pub data Notice { sent: Day, meeting_date: Day }

// The names of the majorities. Only a meeting that has an Agenda has the last two.
pub type Kind = usual | grave | formal

pub type MotionNotice = unneeded | period(Period)
pub data Item { kind: Kind?, sent: Day? }
pub type Items = List<Item> where it.size <= 3
pub data Agenda { items: Items, motion_notice: [MotionNotice?; 3] }  // by Kind

pub const ids: List<Text> = ["10", "4a", "2.1"]  // by position on the agenda

pub data Proposal { kind: Kind = :usual, item: Few? = none, is_amendment: Bool = false }

pub type Votes = number(Few) | names(Person, People)

pub data Ballot {
  aside: People,
  in_favor: Votes,
  against: Votes,
  abstaining: Votes?,
  is_carried: Bool,
}

pub type Step =
  | arrive(Person)
  | leave(Person)
  | give(Person, Person)
  | withdraw(Person)
  | pass_on(Person, Person)
  | vote(Ballot)

pub fn Votes.named(self) -> List<Person> {
  if self is :names(first, rest) { [first] + rest } else { [] }
}

pub fn Votes.size(self) -> Int {
  if self is :number(count) { count } else { @named().size }
}

pub fn Ballot.abstentions(self) -> Votes { @abstaining else :number(0) }

pub fn outcome(is_carried: Bool) -> Str {
  if is_carried { "carried" } else { "failed" }
}
