// Writes out generated meetings, runs the real command on them, and compares its whole report with
// the one that a slow model writes. The model shares no code with the program.
import sim
import server/scenarios { CommandResult, run_command, write_file }
import ./main

// In the order of the roll, which the stranger isn't on.
table Person | is_eligible: Bool {
  former     | false
  ada        | true
  ben        | true
  intern     | false
  cleo       | true
  dev        | true
  future     | false
  esi        | true
  stranger   | false
}

const roll_text = """
  name,voting,first day,last day
  former,yes,2020-01-01,2027-02-28
  ada,yes,2020-01-01,
  ben,yes,2027-03-01,
  intern,no,2020-01-01,
  cleo,yes,2020-01-01,2027-03-01
  dev,yes,2020-01-01,2030-01-01
  future,yes,2027-03-02,
  esi,yes,2020-01-01,
  """

table Fraction | words: Str      | shown: Str         | top: Int | bottom: Int | is_strict: Bool {
  over_half    | "more than 1/2" | "more than 1/2"    | 1        | 2           | true
  half         | "at least 50%"  | "at least 50/100"  | 1        | 2           | false
  two_thirds   | "at least 2/3"  | "at least 2/3"     | 2        | 3           | false
  over_40      | "more than 40%" | "more than 40/100" | 2        | 5           | true
}

table Whole | words: Str {
  cast      | "votes for and against"
  recorded  | "votes and abstentions"
  present   | "members present"
  everyone  | "all members"
}

type Few = Int where 0 <= it <= 2
type Heads = Int where 0 <= it <= 6
type People = List<Person> where it.size <= 3

type Part = share(Fraction) | heads(Heads)
type Quorum = one(Part) | both(Part, Part) | either(Part, Part)

data Rules {
  notice_days: Few,
  in_clear_days: Bool,
  quorum: Quorum,
  proxies_count: Bool,
  aside_counts: Bool,
  proxy_limit: Few?,
  may_pass_on: Bool?,  // none if the bylaws don't say
  majority: Fraction,
  whole: Whole,
}

// The meeting is always held on the first of March.
table Day | date: Str {
  feb_25  | "2027-02-25"
  feb_26  | "2027-02-26"
  feb_27  | "2027-02-27"
  feb_28  | "2027-02-28"
  mar_1   | "2027-03-01"
  mar_2   | "2027-03-02"
}

data Notice { sent: Day, announced: Day }

// The names of the majorities. Only a meeting that has an Agenda has the last two.
type Kind = usual | grave | formal

type Period = unneeded | days(Few, in_clear_days: Bool)
data Item { kind: Kind?, announced: Day? }
type Items = List<Item> where it.size <= 3
data Agenda { items: Items, periods: [Period?; 3] }  // The periods are by Kind.

const ids: List<Text> = ["10", "4a", "2.1"]  // by position on the agenda

data Proposal { kind: Kind = :usual, item: Few? = none, is_amendment: Bool = false }

type Votes = number(Few) | names(Person, People)

data Ballot { aside: People, in_favor: Votes, against: Votes, abstaining: Votes?, is_carried: Bool }

type Step =
  | arrive(Person)
  | leave(Person)
  | give(Person, Person)
  | withdraw(Person)
  | pass_on(Person, Person)
  | vote(Ballot)

fn Part.words(self) -> Text {
  match self {
    :share(fraction) => "{fraction.words} of members"
    :heads(heads) => "at least {heads} members"
  }
}

fn bylaws_text(rules: Rules) -> Text {
  quorum = match rules.quorum {
    :one(part) => part.words()
    :both(first, second) => "{first.words()} and {second.words()}"
    :either(first, second) => "{first.words()} or {second.words()}"
  }

  passing =
    rules.may_pass_on.map(may => "proxies may be passed on: {if may { "yes" } else { "no" }}")
  """
    general notice: {rules.notice_days} {if rules.in_clear_days { "clear days" } else { "days" }}
    quorum: {quorum}
    proxies count toward quorum: {if rules.proxies_count { "yes" } else { "no" }}
    standing aside counts toward quorum: {if rules.aside_counts { "yes" } else { "no" }}
    proxies per holder: {if rules.proxy_limit is some(limit) { "{limit}" } else { "unlimited" }}
    usual majority: {rules.majority.words} of {rules.whole.words}
    {passing else ""}
    """
}

fn Agenda.bylaws_lines(self) -> List<Text> {
  periods = Kind.all.filter_map(kind => match try @periods[Int(kind)] {
    :unneeded => "notice for {kind.name} motions: none"
    :days(days, is_clear) =>
      "notice for {kind.name} motions: {days} {if is_clear { "clear days" } else { "days" }}"
  })

  periods + [
    "grave majority: at least 2/3 of members present",
    "formal majority: at least 50% of votes for and against",
  ]
}

// Three for each item.
fn Agenda.notice_lines(self) -> List<Text> {
  var written = List<Text>()
  for at, item in @items {
    written.append([
      "item {ids[at].upper_ascii()}: Topic {at}",
      if item.kind is some(kind) { "majority: {kind.name}" } else { "" },
      if item.announced is some(day) { "announced: {day.date}" } else { "" },
    ])
  }

  written
}

fn listed(people: [Person]) -> Text { people.map(person => person.name).join(", ") }

fn Votes.named(self) -> List<Person> {
  if self is :names(first, rest) { [first] + rest } else { [] }
}

fn Votes.size(self) -> Int {
  if self is :number(count) { count } else { @named().size }
}

fn Votes.words(self) -> Text {
  if self is :number(count) { "{count}" } else { listed(@named()) }
}

fn Ballot.abstentions(self) -> Votes { @abstaining else :number(0) }

fn outcome(is_carried: Bool) -> Str {
  if is_carried { "carried" } else { "failed" }
}

fn Proposal.lines(self) -> List<Text> {
  at = @item else return []
  ["{if @is_amendment { "amends" } else { "item" }}: {ids[at]}"]
}

fn step_lines(step: Step, proposal: Proposal) -> List<Text> {
  match step {
    :arrive(person) => ["arrives: {person.name}"]
    :leave(person) => ["leaves: {person.name}"]
    :give(giver, holder) => ["proxy: {giver.name}, held by {holder.name}"]
    :withdraw(giver) => ["proxy withdrawn: {giver.name}"]
    :pass_on(from, to) => ["proxies passed: {from.name}, to {to.name}"]
    :vote(ballot) => [Text("motion: Tea")] + proposal.lines() + [
      "majority: {proposal.kind.name}",
      "aside: {listed(ballot.aside)}",
      "for: {ballot.in_favor.words()}",
      "against: {ballot.against.words()}",
      if ballot.abstaining is some(votes) { "abstain: {votes.words()}" } else { "" },
      "result: {outcome(ballot.is_carried)}",
    ]
  }
}

const members = Person.all.count(each => each.is_eligible)

fn Fraction.is_met(self, part: Int, whole: Int) -> Bool {
  surplus = part * @bottom - @top * whole
  part > 0 and (surplus > 0 or (surplus == 0 and not @is_strict))
}

fn Part.is_met(self, heads: Int) -> Bool {
  match self {
    :share(fraction) => fraction.is_met(heads, members)
    :heads(needed) => heads > 0 and heads >= needed
  }
}

fn Quorum.is_met(self, heads: Int) -> Bool {
  match self {
    :one(part) => part.is_met(heads)
    :both(first, second) => first.is_met(heads) and second.is_met(heads)
    :either(first, second) => first.is_met(heads) or second.is_met(heads)
  }
}

fn fewest(is_enough: fn(Int) -> Bool) -> Int {
  var count = 0
  while not is_enough(count) { count += 1 }
  count
}

type Model {
  rules: Rules,
  notice: Notice,
  room: List<Person> = [],
  proxies: List<(Person, Person)> = [],  // a giver and a holder
  gifts: List<(Person, Person)> = [],    // every proxy that ever stood, as it was given
  minutes: List<Text> = ["date: 2027-03-01"],
  motions: List<Text> = [],  // each one's paragraph in the report
  problems: List<Text> = [],
  doubtful_lines: List<Int> = [],
  agenda: Agenda? = none,
  votes: List<(Proposal, Bool)> = [],  // each motion, and whether it had a quorum
  not_put: List<Few> = [],
}

// Counts the days on a calendar. Returns none if the notice was sent after the meeting.
fn days_given(rules: Rules, notice: Notice) -> Int? {
  if notice.sent is :mar_2 { return none }
  before = Day.all[Int(notice.sent)..Int(Day.mar_1)]
  before.count(day => day != notice.sent or not rules.in_clear_days)
}

fn notice_words(rules: Rules, notice: Notice) -> Text {
  given = days_given(rules, notice) else return "sent after the meeting"
  unit = if rules.in_clear_days { "clear day" } else { "day" }
  "{given} {unit}{if given == 1 { "" } else { "s" }} given, {rules.notice_days} needed"
}

fn is_short(rules: Rules, notice: Notice) -> Bool {
  not (days_given(rules, notice) is some(given) and given >= rules.notice_days)
}

fn Model.new(rules: Rules, notice: Notice, agenda: Agenda? = none) -> Model {
  var problems = List<Text>()
  if is_short(rules, notice) {
    problems.push("notice:2: short notice: {notice_words(rules, notice)}")
  }

  if notice.announced is not :mar_1 {
    problems.push(
      "notice:3: wrong date: announced for {notice.announced.date}, but held on 2027-03-01"
    )
  }

  Model { rules, notice, problems, agenda }
}

fn Model.add(edit self, step: Step, proposal: Proposal = Proposal {}) {
  start = @minutes.size + 1
  for line in step_lines(step, proposal) {
    if line.contains("stranger") and not @minutes.any(earlier => earlier.contains("stranger")) {
      @problems.push("minutes:{@minutes.size + 1}: unknown name: stranger isn't on the roll")
      @doubtful_lines.push(@minutes.size + 1)
    }

    @minutes.push(line)
  }

  if not @makes_sense(step) { @doubtful_lines.push(start) }
  for problem in @apply(step, proposal) { @problems.push("minutes:{start}: {problem}") }
}

fn Model.holder_for(self, giver: Person) -> Person? {
  @proxies.first_where(proxy => proxy.0 == giver)?.1
}

fn Model.makes_sense(self, step: Step) -> Bool {
  match step {
    :arrive(person) => not @room.has(person)
    :leave(person) => @room.has(person)
    :give(giver, holder) => giver != holder and not @room.has(giver)
    :withdraw(giver) => @holder_for(giver) is not none
    :pass_on(from, to) =>
      @rules.may_pass_on != true or (from != to and @proxies.any(proxy => proxy.1 == from))
    :vote(_) => true
  }
}

// Returns the problems that the step has.
fn Model.apply(edit self, step: Step, proposal: Proposal) -> List<Text> {
  match step {
    :arrive(person) => {
      if @room.has(person) { return ["attendance: {person.name} is already in the room"] }
      @room.push(person)
      @proxies.retain(proxy => proxy.0 != person)
    }
    :leave(person) => {
      if not @room.has(person) {
        return ["attendance: {person.name} leaves, but isn't in the room"]
      }

      @room.retain(other => other != person)
    }
    :give(giver, holder) => {
      if @proxy_fault(giver, holder) is some(fault) { return ["invalid proxy: {fault}"] }
      held = @proxies.count(proxy => proxy.1 == holder)
      if @rules.proxy_limit is some(limit) and held == limit {
        return ["excess proxy: {holder.name} may hold {limit}, so {giver.name}'s isn't counted"]
      }

      @proxies.push((giver, holder))
      @gifts.push((giver, holder))
    }
    :withdraw(giver) => {
      if @holder_for(giver) is none { return ["invalid proxy: {giver.name} has none to withdraw"] }
      @proxies.retain(proxy => proxy.0 != giver)
    }
    :pass_on(from, to) => return @pass_on(from, to)
    :vote(ballot) => return @vote(ballot, proposal)
  }

  []
}

fn Model.proxy_fault(self, giver: Person, holder: Person) -> Text? {
  if giver == holder { return "{giver.name} can't hold their own" }
  for person in [giver, holder] {
    if not person.is_eligible { return "{person.name} has no vote at this meeting" }
  }

  if @room.has(giver) {
    return "{giver.name} is in the room (if they left, record that first)"
  }

  _ = try @holder_for(giver)
  gift = try @gifts.last_where(each => each.0 == giver)
  "{giver.name} already gave one to {gift.1.name}, which stands"
}

fn Model.pass_on(edit self, from: Person, to: Person) -> List<Text> {
  if @rules.may_pass_on != true {
    return ["invalid proxy: the bylaws don't let proxies be passed on"]
  }

  if from == to {
    return ["invalid proxy: {from.name} can't pass proxies to themselves"]
  }

  if @proxies.all(proxy => proxy.1 != from) {
    return ["invalid proxy: {from.name} holds none to pass on"]
  }

  if not to.is_eligible {
    return ["invalid proxy: {to.name} has no vote at this meeting"]
  }

  proposed = @proxies.map(
    ((giver, holder)) => (giver, if holder == from and giver != to { to } else { holder })
  )
  if @rules.proxy_limit is some(limit) and proposed.count(proxy => proxy.1 == to) > limit {
    return ["excess proxy: {to.name} may hold {limit}, so none are passed on from {from.name}"]
  }

  @proxies = proposed
  []
}

fn Model.items(self) -> List<Item> {
  if @agenda is some(agenda) { agenda.items } else { [] }
}

// Looks back through the motions so far.
fn Model.earlier_decision(self, at: Few) -> Text? {
  _ = try @items()[at].kind
  index = try @votes.find_where(
    ((proposal, had_quorum)) => had_quorum and proposal.item == at and not proposal.is_amendment
  )
  "already decided: item {ids[at]}, by motion {index + 1}"
}

fn Model.agenda_problems(self, proposal: Proposal) -> List<Text> {
  agenda = @agenda else return []
  if agenda.items.is_empty() and agenda.periods.all(each => each is none) { return [] }

  if proposal.item is some(at) and agenda.items[at].kind is some(kind) {
    var problems = List<Text>(), rules = copy @rules
    period = agenda.periods[Int(kind)]
    if period is some(:days(notice_days, in_clear_days)) {
      rules = Rules { ..rules, notice_days, in_clear_days }
    }

    notice = Notice { ..@notice, sent: agenda.items[at].announced else @notice.sent }
    if period != :unneeded and is_short(rules, notice) {
      problems.push("late item: item {ids[at]}: {notice_words(rules, notice)}")
    }

    if proposal.kind != kind and not proposal.is_amendment {
      names = "announced as {kind.name}, but put as {proposal.kind.name}"
      problems.push("wrong majority: item {ids[at]} was {names}")
    }

    if @earlier_decision(at) is some(problem) { problems.push(problem) }
    return problems
  }

  if agenda.periods[Int(proposal.kind)] == :unneeded { return [] }
  at = proposal.item else return ["not announced: it has no item on the agenda"]
  ["not announced: item {ids[at]} is for discussion only"]
}

fn Model.leave_unput(edit self, at: Few) {
  @minutes.push("not put: {ids[at]}")
  @not_put.push(at)
  if @earlier_decision(at) is some(problem) { @problems.push("minutes:{@minutes.size}: {problem}") }
}

fn Model.all_problems(self) -> List<Text> {
  var problems = copy @problems
  for at, item in @items() {
    has_vote = @votes.any(((proposal, _)) => proposal.item == at and not proposal.is_amendment)
    if item.kind is not none and not has_vote and not @not_put.any(each => each == at) {
      words = "item {ids[at]} has no vote, and isn't recorded as not put"
      problems.push("notice:{4 + 3 * at}: missing item: {words}")
    }
  }

  problems
}

fn Model.vote(edit self, ballot: Ballot, proposal: Proposal) -> List<Text> {
  (majority, base): (Fraction, Whole) = match proposal.kind {
    :usual => (@rules.majority, @rules.whole)
    :grave => (:two_thirds, :present)
    :formal => (:half, :cast)
  }

  // Goes around the room, and has each person speak for themselves and for their givers.
  var voters = List<Person>(), aside = List<Person>(), heads = 0
  for person in @room.filter(each => each.is_eligible) {
    for member in Person.all.filter(each => each == person or @proxies.has((each, person))) {
      is_aside = ballot.aside.has(member) or ballot.aside.has(person)
      if is_aside { aside.push(member) } else { voters.push(member) }
      if (member == person or @rules.proxies_count) and (not is_aside or @rules.aside_counts) {
        heads += 1
      }
    }
  }

  (in_favor, against, abstaining) =
    (ballot.in_favor.size(), ballot.against.size(), ballot.abstentions().size())
  quorum = "{heads} counted, {fewest(count => @rules.quorum.is_met(count))} needed"
  tally = "{in_favor} for, {against} against, {abstaining} abstaining"
  var rows = @attendance_rows(voters, aside)
    + ["Quorum:         {quorum}", "Votes:          {tally}, of {voters.size} who could vote"]

  var problems = @tally_problems(ballot, voters, aside)
  is_incomplete = base is :recorded
    and ballot.abstaining is none
    and problems.is_empty()
    and majority.is_met(in_favor, in_favor + against)
    and not majority.is_met(in_favor, voters.size)
  if is_incomplete {
    counts = "{in_favor + against} recorded of {voters.size} who could vote"
    problems.push("incomplete tally: {counts}, and the result depends on how many abstained")
  }

  if problems.is_empty() {
    whole = match base {
      :cast => in_favor + against
      :recorded => in_favor + against + abstaining
      :present => voters.size
      :everyone => members
    }

    needed = fewest(count => majority.is_met(count, whole))
    rows.push("Majority:       {needed} of {whole} needed ({majority.shown} of {base.words})")
    has_votes = majority.is_met(in_favor, whole)
    has_carried = has_votes and @rules.quorum.is_met(heads)
    if (ballot.is_carried and not has_votes) or (has_carried and not ballot.is_carried) {
      truth = "it {outcome(not ballot.is_carried)} with {in_favor} for and {needed} needed"
      problems.push("wrong result: recorded as {outcome(ballot.is_carried)}, but {truth}")
    }
  }

  if not @rules.quorum.is_met(heads) { problems.insert(0, "no quorum: {quorum}") }
  problems = @agenda_problems(proposal) + problems
  @votes.push((proposal, @rules.quorum.is_met(heads)))
  if proposal.item is some(at) {
    verb = if proposal.is_amendment { "amends item" } else { "item" }
    rows.insert(0, "Agenda:         {verb} {ids[at]}, Topic {at}")
  }

  if @doubtful_lines.min() is some(line) {
    rows.push("In doubt:       who could vote, until line {line} is put right")
  }

  remark = if problems.is_empty() and @doubtful_lines.is_empty() {
    "confirmed"
  } else {
    "NOT confirmed"
  }

  rows.push("Result:         recorded as {outcome(ballot.is_carried)}, {remark}")

  number = @motions.size + 1
  @motions.push("Motion {number}: Tea\n  {rows.join("\n  ")}")
  problems.map(problem => "motion {number}: {problem}")
}

fn Model.attendance_rows(self, voters: [Person], aside: [Person]) -> List<Text> {
  eligible = Person.all.filter(each => each.is_eligible)
  groups = [
    ("In person:     ", eligible.filter(each => voters.has(each) and @room.has(each))),
    ("By proxy:      ", eligible.filter(each => voters.has(each) and not @room.has(each))),
    ("Standing aside:", eligible.filter(each => aside.has(each))),
    ("Absent:        ", eligible.filter(each => not voters.has(each) and not aside.has(each))),
  ]

  var rows = List<Text>()
  for (heading, group) in groups {
    if not group.is_empty() {
      rows.push("{heading} {group.map(each => @label(each)).join(", ")}")
    }
  }

  rows
}

fn Model.label(self, member: Person) -> Text {
  holder = @holder_for(member) else return member.name
  note = if @room.has(holder) { "held by {holder.name}" } else { "holder {holder.name} is away" }
  "{member.name} ({note})"
}

fn Model.tally_problems(self, ballot: Ballot, voters: [Person], aside: [Person]) -> List<Text> {
  var faults = List<Text>()
  total = ballot.in_favor.size() + ballot.against.size() + ballot.abstentions().size()
  if total > voters.size {
    faults.push("{total} recorded, but {voters.size} could vote")
  }

  named = ballot.in_favor.named() + ballot.against.named() + ballot.abstentions().named()
  for at, person in named {
    if named[..at].has(person) {
      faults.push("{person.name} is counted more than once")
    } else if not voters.has(person) {
      faults.push("{person.name} couldn't vote ({@excuse(person, aside)})")
    }
  }

  faults.map(fault => "impossible tally: {fault}")
}

fn Model.excuse(self, person: Person, aside: [Person]) -> Str {
  if not person.is_eligible { return "not a voting member" }
  if @room.has(person) { return "standing aside" }
  if aside.has(person) { return "they or their proxy's holder stood aside" }
  if @holder_for(person) is none { "absent" } else { "their proxy's holder was away" }
}

fn Model.report(self) -> Text {
  heading = """
    Meeting of 2027-03-01 (general), with {members} voting members on the roll
    Notice: {notice_words(@rules, @notice)}
    """
  problems = @all_problems()
  ending = match problems.size {
    0 => "No problems found."
    1 => "1 problem:\n{problems[0]}"
    else => "{problems.size} problems:\n{problems.join("\n")}"
  }

  ([heading] + @motions + [ending]).join("\n\n") + "\n"
}

const arguments = "--bylaws bylaws --roll roll --notice notice minutes"

fn Model.with_files(self, scene: fn()) {
  var bylaws = bylaws_text(@rules)
  var notice = "meeting: general\nsent: {@notice.sent.date}\ndate: {@notice.announced.date}"
  if @agenda is some(agenda) {
    bylaws.add("\n{agenda.bylaws_lines().join("\n")}")
    notice.add("\n{agenda.notice_lines().join("\n")}")
  }

  scenarios.run(
    main.main,
    autostart: false,
    files: [
      ("bylaws", bylaws),
      ("roll", roll_text),
      ("notice", notice),
      ("minutes", @minutes.join("\n")),
    ],
    scene,
  )
}

// Finds the first line of votes that has neither a number nor anyone on the roll.
fn refusal(minutes: [Text]) -> CommandResult? {
  for at, line in minutes {
    (label, some(value)) = line.cut_text(": ") else continue
    if label is not "for" | "against" | "abstain" or value.to_int() is not none { continue }
    if value.split_text(", ").all(name => Person.from_name(name) is none | some(:stranger)) {
      message = "\"{label}\" needs a number or names from the roll, not \"{value}\""
      return CommandResult { exit_code: 2, stderr: "check-minutes: minutes:{at + 1}: {message}\n" }
    }
  }

  none
}

fn Model.expected(self) -> CommandResult {
  if refusal(@minutes) is some(refused) { return refused }
  CommandResult { exit_code: if @all_problems().is_empty() { 0 } else { 1 }, stdout: @report() }
}

fn Model.compare_with_command(self) {
  @with_files(() => { expect run_command(arguments) == @expected() })
}

// Random steps seldom fill a room, so a meeting opens with three members and a proxy.
const opening: List<Step> = [:arrive(:ada), :arrive(:ben), :arrive(:cleo), :give(:dev, :ada)]

test "the command agrees with a slow model" (
  rules: Rules,
  notice: Notice,
  middle: List<Step>,
  last: Ballot,
) with scenarios {
  var model = Model(rules, notice)
  for step in opening + middle + [Step.vote(last)] { model.add(step) }
  model.compare_with_command()
}

// Nearly every random meeting has several mistakes, and one would cover for another that's missed.
test "it agrees on meetings that are in order until their last step" (
  rules: Rules,
  middle: List<Step>,
  last: Step,
) with scenarios {
  var model = Model(rules, Notice { sent: :feb_25, announced: :mar_1 })
  for step in opening + middle {
    var next = copy model
    next.add(step)
    if next.problems.is_empty() { model = next }
  }

  model.compare_with_command()
  model.add(last)
  model.compare_with_command()
}

// Random steps seldom pass on a proxy that someone holds, let alone pass it on again.
test "it agrees on meetings in which proxies keep changing hands" (rules: Rules, ballot: Ballot)
    with scenarios {
  var model =
    Model(Rules { ..rules, may_pass_on: true }, Notice { sent: :feb_25, announced: :mar_1 })
  eligible = Person.all.filter(each => each.is_eligible)
  for _ in 0..10 {
    model.add(:give(sim.one_of(eligible), sim.one_of(eligible)))
    if not model.proxies.is_empty() {
      model.add(:pass_on(sim.one_of(model.proxies).1, sim.one_of(eligible)))
    }

    person = sim.one_of(eligible)
    moves = [Step.arrive(person), :leave(person), :withdraw(person)]
    model.add(sim.one_of(moves.filter(step => model.makes_sense(step))))
    model.add(:vote(ballot))
  }

  model.compare_with_command()
}

test "the bylaw on passing makes no difference unless proxies are passed" (
  rules: Rules,
  middle: List<Step>,
  last: Ballot,
) with scenarios {
  var model = Model(rules, Notice { sent: :feb_25, announced: :mar_1 })
  for step in opening + middle + [Step.vote(last)] {
    if step is not :pass_on(_, _) { model.add(step) }
  }

  settings: List<Bool?> = [none, false, true]
  model.with_files(() => {
    for may_pass_on in settings {
      write_file("bylaws", bylaws_text(Rules { ..rules, may_pass_on }))
      expect run_command(arguments) == model.expected()
    }
  })
}

// Random tallies are seldom sound, so `pass` is a vote that has little but its quorum to go wrong.
type Business = step(Step) | put(Proposal, Ballot) | pass(Proposal, aside: People) | not_put(Few)

// Wraps a drawn position around to an item that the agenda has.
fn Model.position(self, drawn: Few?) -> Few? {
  if @items().is_empty() { none } else { Few.of((try drawn) % @items().size) }
}

fn Model.take_up(edit self, business: Business) {
  match business {
    :step(step) => @add(step)
    :put(proposal, ballot) =>
      @add(:vote(ballot), Proposal { ..proposal, item: @position(proposal.item) })
    :pass(proposal, aside) => @take_up(:put(proposal, Ballot {
      aside,
      in_favor: :names(:ada, [:ben, :dev]),
      against: :number(0),
      abstaining: :number(0),
      is_carried: true,
    }))
    :not_put(drawn) => if @position(drawn) is some(at) { @leave_unput(at) }
  }
}

test "it agrees on meetings that have an agenda" (
  rules: Rules,
  notice: Notice,
  agenda: Agenda,
  meeting: List<Business>,
) with scenarios {
  var model = Model(rules, notice, agenda)
  for step in opening { model.add(step) }
  for business in meeting { model.take_up(business) }
  model.compare_with_command()
}

// Random motions seldom come back to an item, or have the agenda as their only mistake.
test "it agrees on every kind of motion on an item, before and after it's decided" (
  rules: Rules,
  agenda: Agenda,
  item: Few,
  first: Kind,
) with scenarios {
  // There's a quorum unless Cleo stands aside.
  tight = Rules {
    ..rules,
    quorum: :one(:heads(4)),
    proxies_count: true,
    aside_counts: false,
    proxy_limit: none,
  }

  var model = Model(tight, Notice { sent: :feb_26, announced: :mar_1 }, agenda)
  for step in opening { model.add(step) }

  amendments = Kind.all.map(kind => Business.pass(Proposal { kind, item, is_amendment: true }, []))
  votes = Kind.all.map(kind => Business.pass(Proposal { kind, item }, []))
  first_vote = Proposal { kind: first, item }
  middle: List<Business> = [
    :pass(first_vote, aside: [:cleo]),
    :not_put(item),
    :pass(first_vote, []),
  ]
  for business in amendments + middle + amendments + votes + [Business.not_put(item)] {
    model.take_up(business)
  }

  model.compare_with_command()
}

// A random tally is seldom incomplete.
test "it agrees on every small tally that has no abstain line" (rules: Rules, aside: People)
    with scenarios {
  var model = Model(rules, Notice { sent: :feb_25, announced: :mar_1 })
  for step in opening { model.add(step) }
  counts: List<Votes> = [:number(0), :number(1), :number(2)]
  for in_favor in counts {
    for against in counts {
      for is_carried in [true, false] {
        model.add(:vote(Ballot { aside, in_favor, against, abstaining: none, is_carried }))
      }
    }
  }

  model.compare_with_command()
}

test "a vote that's confirmed despite a misspelled name is just as it really was" (
  rules: Rules,
  middle: List<Step>,
  aside: People,
  is_carried: Bool,
) with scenarios {
  // A random tally is seldom possible, and so is seldom confirmed.
  last = Ballot {
    aside,
    in_favor: :number(2),
    against: :number(0),
    abstaining: :number(0),
    is_carried,
  }

  var model = Model(rules, Notice { sent: :feb_25, announced: :mar_1 })
  for step in opening + middle + [Step.vote(last)] { model.add(step) }

  model.with_files(() => {
    for at, line in model.minutes {
      named = Person.all.first_where(person => line.contains(" {person.name}")) else continue
      var minutes = copy model.minutes
      minutes[at] = line.replace(" {named.name}", " x{named.name}")
      write_file("minutes", minutes.join("\n"))

      outcome = run_command(arguments)
      if refusal(minutes) is some(refused) {
        expect outcome == refused
        continue
      }

      expect outcome.exit_code == 1
      for paragraph in outcome.stdout.split_text("\n\n") {
        expect not paragraph.ends_with(", confirmed") or model.motions.has(paragraph)
      }
    }
  })
}

test "none, in any case, gives the same report as 0 or a blank aside" (
  rules: Rules,
  middle: List<Step>,
  last: Ballot,
  capitals: [Bool; 4],
) with scenarios {
  var word = ""
  for at, is_capital in capitals {
    word.push_char(Char(if is_capital { "NONE"[at] } else { "none"[at] }))
  }

  // These give every meeting a place for the word on each kind of line.
  closing: List<Step> = [
    :vote(Ballot { ..last, aside: [] }),
    :vote(Ballot { ..last, in_favor: :number(0) }),
    :vote(Ballot { ..last, against: :number(0) }),
    :vote(Ballot { ..last, abstaining: :number(0) }),
  ]

  var model = Model(rules, Notice { sent: :feb_25, announced: :mar_1 })
  for step in opening + middle + closing { model.add(step) }

  minutes = model.minutes.map(line => match line {
    "aside: " => "aside: {word}"
    else => line.replace(": 0", ": {word}")
  })

  model.with_files(() => {
    write_file("minutes", minutes.join("\n"))
    expect run_command(arguments) == model.expected()
  })
}

// Renames everyone on the roll, so that with two apostrophes, ada becomes 'a'da.
fn respelled(text: Str, first: Str, second: Str) -> Text {
  var renamed = Text(text)
  for person in Person.all.filter(each => each is not :stranger) {
    name = person.name
    renamed = renamed.replace(name, "{first}{name[..1]}{second}{name[1..]}")
  }

  renamed
}

// The roll, and each line of the minutes, gets its own choice of characters that are `alike`.
fn compare_respelled(rules: Rules, steps: List<Step>, alike: [Text]) {
  var model = Model(rules, Notice { sent: :feb_25, announced: :mar_1 })
  for step in opening + steps { model.add(step) }

  (first, second) = (sim.one_of(alike), sim.one_of(alike))
  minutes = model.minutes.map(line => respelled(line, sim.one_of(alike), sim.one_of(alike)))
  var expected = model.expected()
  expected.stdout = respelled(expected.stdout, first, second)

  model.with_files(() => {
    write_file("roll", respelled(roll_text, first, second))
    write_file("minutes", minutes.join("\n"))
    expect run_command(arguments) == expected
  })
}

test "whichever apostrophes each line has, the report is the same, with the roll's spelling" (
  rules: Rules,
  middle: List<Step>,
  last: Ballot,
) with scenarios {
  compare_respelled(rules, middle + [Step.vote(last)], ["'", "\u{2018}", "\u{2019}", "\u{2bc}"])
}

test "so it is with any of the four letters i" (rules: Rules, middle: List<Step>, last: Ballot)
    with scenarios {
  compare_respelled(rules, middle + [Step.vote(last)], ["I", "i", "\u{130}", "\u{131}"])
}
