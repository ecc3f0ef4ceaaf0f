// Writes a generated meeting down, as a secretary would.
import ./meetings {
  Agenda, Kind, Notice, Part, Period, Person, Proposal, Rules, Step, Votes, ids, outcome,
}

pub const roll_text = """
  name,voting,first day,last day
  former,yes,2020-01-01,2027-02-28
  ada,yes,2020-01-01,
  ben,yes,2027-03-01,
  intern,no,2020-01-01,
  cleo,yes,2020-01-01,2027-03-01
  dev,yes,2020-01-01,2030-01-01
  future,yes,2027-03-02,
  esi,yes,2020-01-01,
  """

fn Part.words(self) -> Text {
  match self {
    :share(fraction) => "{fraction.words} of members"
    :heads(heads) => "at least {heads} members"
  }
}

fn Period.words(self) -> Text {
  "{@days} {if @in_clear_days { "clear days" } else { "days" }}"
}

fn Rules.text(self) -> Text {
  quorum = match @quorum {
    :one(part) => part.words()
    :both(first, second) => "{first.words()} and {second.words()}"
    :either(first, second) => "{first.words()} or {second.words()}"
  }

  passing = @may_pass_on.map(may => "proxies may be passed on: {if may { "yes" } else { "no" }}")
  """
    general notice: {@notice_period.words()}
    quorum: {quorum}
    proxies count toward quorum: {if @proxies_count { "yes" } else { "no" }}
    standing aside counts toward quorum: {if @aside_counts { "yes" } else { "no" }}
    proxies per holder: {if @proxy_limit is some(limit) { "{limit}" } else { "unlimited" }}
    usual majority: {@majority.words} of {@whole.words}
    {passing else ""}
    """
}

fn Agenda.bylaws_lines(self) -> List<Text> {
  periods = Kind.all.filter_map(kind => match try @motion_notice[Int(kind)] {
    :unneeded => "notice for {kind.name} motions: none"
    :period(period) => "notice for {kind.name} motions: {period.words()}"
  })

  periods + [
    "grave majority: at least 2/3 of members present",
    "formal majority: at least 50% of votes for and against",
  ]
}

pub fn bylaws_text(rules: Rules, agenda: Agenda? = none) -> Text {
  extra = agenda?.bylaws_lines() else []
  ([rules.text()] + extra).join("\n")
}

// Three for each item.
fn Agenda.notice_lines(self) -> List<Text> {
  var written = List<Text>()
  for at, item in @items {
    written.append([
      "item {ids[at].upper_ascii()}: Topic {at}",
      if item.kind is some(kind) { "majority: {kind.name}" } else { "" },
      if item.sent is some(day) { "announced: {day.date}" } else { "" },
    ])
  }

  written
}

pub fn notice_text(notice: Notice, agenda: Agenda?) -> Text {
  items = agenda?.notice_lines() else []
  (["meeting: general\nsent: {notice.sent.date}\ndate: {notice.meeting_date.date}"] + items).join(
    "\n"
  )
}

fn listed(people: [Person]) -> Text { people.map(person => person.name).join(", ") }

fn Votes.words(self) -> Text {
  if self is :number(count) { "{count}" } else { listed(@named()) }
}

fn Proposal.lines(self) -> List<Text> {
  at = @item else return []
  ["{if @is_amendment { "amends" } else { "item" }}: {ids[at]}"]
}

pub fn step_lines(step: Step, proposal: Proposal) -> List<Text> {
  match step {
    :arrive(person) => ["arrives: {person.name}"]
    :leave(person) => ["leaves: {person.name}"]
    :give(giver, holder) => ["proxy: {giver.name}, held by {holder.name}"]
    :withdraw(giver) => ["proxy withdrawn: {giver.name}"]
    :pass_on(from, to) => ["proxies passed: {from.name}, to {to.name}"]
    :vote(ballot) => [Text("motion: Tea")] + proposal.lines() + [
      "majority: {proposal.kind.name}",
      "aside: {listed(ballot.aside)}",
      "for: {ballot.in_favor.words()}",
      "against: {ballot.against.words()}",
      if ballot.abstaining is some(votes) { "abstain: {votes.words()}" } else { "" },
      "result: {outcome(ballot.is_carried)}",
    ]
  }
}
