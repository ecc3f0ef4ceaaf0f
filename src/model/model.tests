// A slow model, which works out the whole report on a generated meeting. It shares no code with the
// program.
import server/scenarios { CommandResult }
import ../command { refused }
import ./meetings {
  Agenda, Ballot, Day, Few, Fraction, Item, Kind, MotionNotice, Notice, Part, Period, Person,
  Proposal, Quorum, Rules, Step, Votes, Whole, ids, outcome,
}
import ./writing { step_lines }

const members = Person.all.count(each => each.is_eligible)

fn Fraction.is_met(self, part: Int, whole: Int) -> Bool {
  surplus = part * @bottom - @top * whole
  part > 0 and (surplus > 0 or (surplus == 0 and not @is_strict))
}

fn Part.is_met(self, heads: Int) -> Bool {
  match self {
    :share(fraction) => fraction.is_met(heads, members)
    :heads(needed) => heads > 0 and heads >= needed
  }
}

fn Quorum.is_met(self, heads: Int) -> Bool {
  match self {
    :one(part) => part.is_met(heads)
    :both(first, second) => first.is_met(heads) and second.is_met(heads)
    :either(first, second) => first.is_met(heads) or second.is_met(heads)
  }
}

fn fewest(is_enough: fn(Int) -> Bool) -> Int {
  var count = 0
  while not is_enough(count) { count += 1 }
  count
}

pub data Model {
  rules: Rules,
  notice: Notice,
  room: List<Person> = [],
  proxies: List<(Person, Person)> = [],  // a giver and a holder
  gifts: List<(Person, Person)> = [],    // every proxy that ever stood, as it was given
  minutes: List<Text> = ["date: 2027-03-01"],
  motions: List<Text> = [],  // each one's paragraph in the report
  problems: List<Text> = [],
  doubtful_lines: List<Int> = [],
  agenda: Agenda? = none,
  votes: List<(Proposal, Bool)> = [],  // each motion, and whether it had a quorum
  not_put: List<Few> = [],
}

// Counts the days on a calendar. Returns none if it was sent after the meeting.
fn Period.days_given(self, sent: Day) -> Int? {
  if sent is :mar_2 { return none }
  before = Day.all[Int(sent)..Int(Day.mar_1)]
  before.count(day => day != sent or not @in_clear_days)
}

fn Period.is_met(self, sent: Day) -> Bool { @days_given(sent) is some(given) and given >= @days }

fn Period.summary(self, sent: Day) -> Text {
  given = @days_given(sent) else return "sent after the meeting"
  unit = if @in_clear_days { "clear day" } else { "day" }
  "{given} {unit}{if given == 1 { "" } else { "s" }} given, {@days} needed"
}

pub fn Model.new(rules: Rules, notice: Notice, agenda: Agenda? = none) -> Model {
  var problems = List<Text>()
  if not rules.notice_period.is_met(notice.sent) {
    problems.push("notice.txt:2: short notice: {rules.notice_period.summary(notice.sent)}")
  }

  if notice.meeting_date is not :mar_1 {
    problems.push(
      "notice.txt:3: wrong date: announced for {notice.meeting_date.date}, but held on 2027-03-01"
    )
  }

  Model { rules, notice, problems, agenda }
}

pub fn Model.add(edit self, step: Step, proposal: Proposal = Proposal {}) {
  start = @minutes.size + 1
  for line in step_lines(step, proposal) {
    if line.contains("stranger") and not @minutes.any(earlier => earlier.contains("stranger")) {
      @problems.push("minutes.txt:{@minutes.size + 1}: unknown name: stranger isn't on the roll")
      @doubtful_lines.push(@minutes.size + 1)
    }

    @minutes.push(line)
  }

  if not @makes_sense(step) { @doubtful_lines.push(start) }
  for problem in @apply(step, proposal) { @problems.push("minutes.txt:{start}: {problem}") }
}

fn Model.holder_for(self, giver: Person) -> Person? {
  @proxies.first_where(proxy => proxy.0 == giver)?.1
}

pub fn Model.makes_sense(self, step: Step) -> Bool {
  match step {
    :arrive(person) => not @room.has(person)
    :leave(person) => @room.has(person)
    :give(giver, holder) => giver != holder and not @room.has(giver)
    :withdraw(giver) => @holder_for(giver) is not none
    :pass_on(from, to) =>
      @rules.may_pass_on != true or (from != to and @proxies.any(proxy => proxy.1 == from))
    :vote(_) => true
  }
}

// Returns the problems that the step has.
fn Model.apply(edit self, step: Step, proposal: Proposal) -> List<Text> {
  match step {
    :arrive(person) => {
      if @room.has(person) { return ["attendance: {person.name} is already in the room"] }
      @room.push(person)
      @proxies.retain(proxy => proxy.0 != person)
    }
    :leave(person) => {
      if not @room.has(person) {
        return ["attendance: {person.name} leaves, but isn't in the room"]
      }

      @room.retain(other => other != person)
    }
    :give(giver, holder) => {
      if @proxy_fault(giver, holder) is some(fault) { return ["invalid proxy: {fault}"] }
      held = @proxies.count(proxy => proxy.1 == holder)
      if @rules.proxy_limit is some(limit) and held == limit {
        return ["excess proxy: {holder.name} may hold {limit}, so {giver.name}'s isn't counted"]
      }

      @proxies.push((giver, holder))
      @gifts.push((giver, holder))
    }
    :withdraw(giver) => {
      if @holder_for(giver) is none { return ["invalid proxy: {giver.name} has none to withdraw"] }
      @proxies.retain(proxy => proxy.0 != giver)
    }
    :pass_on(from, to) => return @pass_on(from, to)
    :vote(ballot) => return @vote(ballot, proposal)
  }

  []
}

fn Model.proxy_fault(self, giver: Person, holder: Person) -> Text? {
  if giver == holder { return "{giver.name} can't hold their own" }
  for person in [giver, holder] {
    if not person.is_eligible { return "{person.name} has no vote at this meeting" }
  }

  if @room.has(giver) {
    return "{giver.name} is in the room (if they left, record that first)"
  }

  _ = try @holder_for(giver)
  gift = try @gifts.last_where(each => each.0 == giver)
  "{giver.name} already gave one to {gift.1.name}, which stands"
}

fn Model.pass_on(edit self, from: Person, to: Person) -> List<Text> {
  if @rules.may_pass_on != true {
    return ["invalid proxy: the bylaws don't let proxies be passed on"]
  }

  if from == to {
    return ["invalid proxy: {from.name} can't pass proxies to themselves"]
  }

  if @proxies.all(proxy => proxy.1 != from) {
    return ["invalid proxy: {from.name} holds none to pass on"]
  }

  if not to.is_eligible {
    return ["invalid proxy: {to.name} has no vote at this meeting"]
  }

  proposed = @proxies.map(
    ((giver, holder)) => (giver, if holder == from and giver != to { to } else { holder })
  )
  if @rules.proxy_limit is some(limit) and proposed.count(proxy => proxy.1 == to) > limit {
    return ["excess proxy: {to.name} may hold {limit}, so none are passed on from {from.name}"]
  }

  @proxies = proposed
  []
}

pub fn Model.items(self) -> List<Item> {
  if @agenda is some(agenda) { agenda.items } else { [] }
}

// Looks back through the motions so far.
fn Model.earlier_decision(self, at: Few) -> Text? {
  _ = try @items()[at].kind
  index = try @votes.find_where(
    ((proposal, had_quorum)) => had_quorum and proposal.item == at and not proposal.is_amendment
  )
  "already decided: item {ids[at]}, by motion {index + 1}"
}

fn Model.lateness(self, at: Few, rule: MotionNotice?) -> Text? {
  period = match rule {
    some(:unneeded) => return none
    some(:period(own)) => own
    none => @rules.notice_period
  }

  sent = @items()[at].sent else @notice.sent
  if period.is_met(sent) { none } else { "late item: item {ids[at]}: {period.summary(sent)}" }
}

fn Model.agenda_problems(self, proposal: Proposal) -> List<Text> {
  agenda = @agenda else return []
  if agenda.items.is_empty() and agenda.motion_notice.all(each => each is none) { return [] }

  if proposal.item is some(at) and agenda.items[at].kind is some(kind) {
    var problems = List<Text>()
    if @lateness(at, agenda.motion_notice[Int(kind)]) is some(problem) { problems.push(problem) }
    if proposal.kind != kind and not proposal.is_amendment {
      names = "announced as {kind.name}, but put as {proposal.kind.name}"
      problems.push("wrong majority: item {ids[at]} was {names}")
    }

    if @earlier_decision(at) is some(problem) { problems.push(problem) }
    return problems
  }

  if agenda.motion_notice[Int(proposal.kind)] == :unneeded { return [] }
  at = proposal.item else return ["not announced: it has no item on the agenda"]
  ["not announced: item {ids[at]} is for discussion only"]
}

pub fn Model.leave_unput(edit self, at: Few) {
  @minutes.push("not put: {ids[at]}")
  @not_put.push(at)
  if @earlier_decision(at) is some(problem) {
    @problems.push("minutes.txt:{@minutes.size}: {problem}")
  }
}

fn Model.all_problems(self) -> List<Text> {
  var problems = copy @problems
  for at, item in @items() {
    has_vote = @votes.any(((proposal, _)) => proposal.item == at and not proposal.is_amendment)
    if item.kind is not none and not has_vote and not @not_put.any(each => each == at) {
      words = "item {ids[at]} has no vote, and isn't recorded as not put"
      problems.push("notice.txt:{4 + 3 * at}: missing item: {words}")
    }
  }

  problems
}

// `heads` is how many count toward the quorum.
type Turnout { voters: List<Person>, aside: List<Person>, heads: Int }

// `needed` of `whole` had to be in favor.
type Threshold { majority: Fraction, base: Whole, whole: Int, needed: Int }

// There's no threshold if the tally is impossible or incomplete.
type Judgment { threshold: Threshold? = none, problems: List<Text> }

fn Model.vote(edit self, ballot: Ballot, proposal: Proposal) -> List<Text> {
  turnout = @count_heads(ballot)
  has_quorum = @rules.quorum.is_met(turnout.heads)
  judgment = @judge_tally(ballot, proposal.kind, turnout)

  var problems = @agenda_problems(proposal)
  if not has_quorum { problems.push("no quorum: {@quorum_summary(turnout)}") }
  problems.extend(judgment.problems)

  number = @motions.size + 1
  rows = @motion_rows(ballot, proposal, turnout, judgment.threshold, problems)
  @motions.push("Motion {number}: Tea\n  {rows.join("\n  ")}")
  @votes.push((proposal, has_quorum))
  problems.map(problem => "motion {number}: {problem}")
}

// Goes around the room, and has each person speak for themselves and for their givers.
fn Model.count_heads(self, ballot: Ballot) -> Turnout {
  var voters = List<Person>(), aside = List<Person>(), heads = 0
  for person in @room.filter(each => each.is_eligible) {
    for member in Person.all.filter(each => each == person or @proxies.has((each, person))) {
      is_aside = ballot.aside.has(member) or ballot.aside.has(person)
      if is_aside { aside.push(member) } else { voters.push(member) }
      if (member == person or @rules.proxies_count) and (not is_aside or @rules.aside_counts) {
        heads += 1
      }
    }
  }

  Turnout { voters, aside, heads }
}

fn Model.judge_tally(self, ballot: Ballot, kind: Kind, turnout: Turnout) -> Judgment {
  impossible = @impossibilities(ballot, turnout.voters, turnout.aside)
  if not impossible.is_empty() { return Judgment { problems: impossible } }

  (majority, base): (Fraction, Whole) = match kind {
    :usual => (@rules.majority, @rules.whole)
    :grave => (:two_thirds, :present)
    :formal => (:half, :cast)
  }

  in_favor = ballot.in_favor.size()
  cast = in_favor + ballot.against.size()
  if base is :recorded
      and ballot.abstaining is none
      and majority.is_met(in_favor, cast)
      and not majority.is_met(in_favor, turnout.voters.size) {
    counts = "{cast} recorded of {turnout.voters.size} who could vote"
    return Judgment {
      problems: ["incomplete tally: {counts}, and the result depends on how many abstained"],
    }
  }

  whole = match base {
    :cast => cast
    :recorded => cast + ballot.abstentions().size()
    :present => turnout.voters.size
    :everyone => members
  }

  needed = fewest(count => majority.is_met(count, whole))
  has_votes = majority.is_met(in_favor, whole)
  has_carried = has_votes and @rules.quorum.is_met(turnout.heads)
  var problems = List<Text>()
  if (ballot.is_carried and not has_votes) or (has_carried and not ballot.is_carried) {
    truth = "it {outcome(not ballot.is_carried)} with {in_favor} for and {needed} needed"
    problems.push("wrong result: recorded as {outcome(ballot.is_carried)}, but {truth}")
  }

  Judgment { threshold: Threshold { majority, base, whole, needed }, problems }
}

fn Model.impossibilities(self, ballot: Ballot, voters: [Person], aside: [Person]) -> List<Text> {
  var faults = List<Text>()
  total = ballot.in_favor.size() + ballot.against.size() + ballot.abstentions().size()
  if total > voters.size {
    faults.push("{total} recorded, but {voters.size} could vote")
  }

  named = ballot.in_favor.named() + ballot.against.named() + ballot.abstentions().named()
  for at, person in named {
    if named[..at].has(person) {
      faults.push("{person.name} is counted more than once")
    } else if not voters.has(person) {
      faults.push("{person.name} couldn't vote ({@excuse(person, aside)})")
    }
  }

  faults.map(fault => "impossible tally: {fault}")
}

fn Model.excuse(self, person: Person, aside: [Person]) -> Str {
  if not person.is_eligible { return "not a voting member" }
  if @room.has(person) { return "standing aside" }
  if aside.has(person) { return "they or their proxy's holder stood aside" }
  if @holder_for(person) is none { "absent" } else { "their proxy's holder was away" }
}

fn Model.motion_rows(
  self,
  ballot: Ballot,
  proposal: Proposal,
  turnout: Turnout,
  threshold: Threshold?,
  problems: [Text],
) -> List<Text> {
  var rows = List<Text>()
  if proposal.item is some(at) {
    verb = if proposal.is_amendment { "amends item" } else { "item" }
    rows.push("Agenda:         {verb} {ids[at]}, Topic {at}")
  }

  rows.append(@attendance_rows(turnout.voters, turnout.aside))
  rows.push("Quorum:         {@quorum_summary(turnout)}")

  cast = "{ballot.in_favor.size()} for, {ballot.against.size()} against"
  tally = "{cast}, {ballot.abstentions().size()} abstaining"
  rows.push("Votes:          {tally}, of {turnout.voters.size} who could vote")
  if threshold is some(Threshold { majority, base, whole, needed }) {
    rows.push("Majority:       {needed} of {whole} needed ({majority.shown} of {base.words})")
  }

  if @doubtful_lines.min() is some(line) {
    rows.push("In doubt:       who could vote, until line {line} is put right")
  }

  is_confirmed = problems.is_empty() and @doubtful_lines.is_empty()
  remark = if is_confirmed { "confirmed" } else { "NOT confirmed" }
  rows.push("Result:         recorded as {outcome(ballot.is_carried)}, {remark}")
  rows
}

fn Model.quorum_summary(self, turnout: Turnout) -> Text {
  "{turnout.heads} counted, {fewest(count => @rules.quorum.is_met(count))} needed"
}

fn Model.attendance_rows(self, voters: [Person], aside: [Person]) -> List<Text> {
  eligible = Person.all.filter(each => each.is_eligible)
  groups = [
    ("In person:     ", eligible.filter(each => voters.has(each) and @room.has(each))),
    ("By proxy:      ", eligible.filter(each => voters.has(each) and not @room.has(each))),
    ("Standing aside:", eligible.filter(each => aside.has(each))),
    ("Absent:        ", eligible.filter(each => not voters.has(each) and not aside.has(each))),
  ]

  var rows = List<Text>()
  for (heading, group) in groups {
    if not group.is_empty() {
      rows.push("{heading} {group.map(each => @label(each)).join(", ")}")
    }
  }

  rows
}

fn Model.label(self, member: Person) -> Text {
  holder = @holder_for(member) else return member.name
  note = if @room.has(holder) { "held by {holder.name}" } else { "holder {holder.name} is away" }
  "{member.name} ({note})"
}

fn Model.report(self) -> Text {
  heading = """
    Meeting of 2027-03-01 (general), with {members} voting members on the roll
    Notice: {@rules.notice_period.summary(@notice.sent)}
    """
  problems = @all_problems()
  ending = match problems.size {
    0 => "No problems found."
    1 => "1 problem:\n{problems[0]}"
    else => "{problems.size} problems:\n{problems.join("\n")}"
  }

  ([heading] + @motions + [ending]).join("\n\n") + "\n"
}

// Finds the first line of votes that has neither a number nor anyone on the roll.
pub fn refusal(minutes: [Text]) -> CommandResult? {
  for at, line in minutes {
    (label, some(value)) = line.cut_text(": ") else continue
    if label is not "for" | "against" | "abstain" or value.to_int() is not none { continue }
    if value.split_text(", ").all(name => Person.from_name(name) is none | some(:stranger)) {
      message = "\"{label}\" needs a number or names from the roll, not \"{value}\""
      return refused("minutes.txt:{at + 1}: {message}")
    }
  }

  none
}

pub fn Model.expected(self) -> CommandResult {
  if refusal(@minutes) is some(refusing) { return refusing }
  CommandResult { exit_code: if @all_problems().is_empty() { 0 } else { 1 }, stdout: @report() }
}
