// Writes out generated meetings, runs the real command on them, and compares the problems that it
// lists with those that a slow model finds. The model shares no code with the program.
import server/scenarios { run_command }
import ./main

table Person | is_eligible: Bool {
  ada        | true
  ben        | true
  cleo       | true
  dev        | true
  esi        | true
  former     | false
  future     | false
  intern     | false
}

const roll_text = """
  name,voting,first day,last day
  former,yes,2020-01-01,2027-02-28
  ada,yes,2020-01-01,
  ben,yes,2027-03-01,
  intern,no,2020-01-01,
  cleo,yes,2020-01-01,2027-03-01
  dev,yes,2020-01-01,2030-01-01
  future,yes,2027-03-02,
  esi,yes,2020-01-01,
  """

table Fraction | words: Str      | top: Int | bottom: Int | is_strict: Bool {
  over_half    | "more than 1/2" | 1        | 2           | true
  half         | "at least 50%"  | 1        | 2           | false
  two_thirds   | "at least 2/3"  | 2        | 3           | false
  over_40      | "more than 40%" | 2        | 5           | true
}

table Whole | words: Str {
  cast      | "votes for and against"
  recorded  | "votes and abstentions"
  present   | "members present"
  everyone  | "all members"
}

type Few = Int where 0 <= it <= 2

data Rules {
  quorum: Fraction,
  proxies_count: Bool,
  aside_counts: Bool,
  proxy_limit: Few,
  majority: Fraction,
  whole: Whole,
}

data Ballot { aside: Person?, in_favor: Few, against: Few, abstaining: Person?, is_carried: Bool }

type Step = arrive(Person) | leave(Person) | give(Person, Person) | withdraw(Person) | vote(Ballot)

fn bylaws_text(rules: Rules) -> Text {
  """
    general notice: 14 days
    quorum: {rules.quorum.words} of members
    proxies count toward quorum: {if rules.proxies_count { "yes" } else { "no" }}
    standing aside counts toward quorum: {if rules.aside_counts { "yes" } else { "no" }}
    proxies per holder: {rules.proxy_limit}
    usual majority: {rules.majority.words} of {rules.whole.words}
    """
}

fn step_lines(step: Step) -> List<Text> {
  match step {
    :arrive(person) => ["arrives: {person.name}"]
    :leave(person) => ["leaves: {person.name}"]
    :give(giver, holder) => ["proxy: {giver.name}, held by {holder.name}"]
    :withdraw(giver) => ["proxy withdrawn: {giver.name}"]
    :vote(ballot) => [
      "motion: Tea",
      "majority: usual",
      "aside: {ballot.aside?.name else ""}",
      "for: {ballot.in_favor}",
      "against: {ballot.against}",
      "abstain: {ballot.abstaining?.name else "0"}",
      "result: {if ballot.is_carried { "carried" } else { "failed" }}",
    ]
  }
}

fn Fraction.is_met(self, part: Int, whole: Int) -> Bool {
  surplus = part * @bottom - @top * whole
  part > 0 and (surplus > 0 or (surplus == 0 and not @is_strict))
}

// Each proxy is a giver and a holder.
type Model { rules: Rules, room: List<Person> = [], proxies: List<(Person, Person)> = [] }

// Returns the kinds of problem that the step has.
fn Model.apply(edit self, step: Step) -> List<Text> {
  match step {
    :arrive(person) => {
      if @room.has(person) { return ["attendance"] }
      @room.push(person)
      @proxies.retain(proxy => proxy.0 != person)
    }
    :leave(person) => {
      if not @room.has(person) { return ["attendance"] }
      @room.retain(other => other != person)
    }
    :give(giver, holder) => {
      is_free = not @room.has(giver) and @proxies.all(proxy => proxy.0 != giver)
      if not (is_free and giver != holder and giver.is_eligible and holder.is_eligible) {
        return ["invalid proxy"]
      }

      if @proxies.count(proxy => proxy.1 == holder) == @rules.proxy_limit {
        return ["excess proxy"]
      }

      @proxies.push((giver, holder))
    }
    :withdraw(giver) => {
      if @proxies.all(proxy => proxy.0 != giver) { return ["invalid proxy"] }
      @proxies.retain(proxy => proxy.0 != giver)
    }
    :vote(ballot) => return @vote_problems(ballot)
  }

  []
}

fn Model.vote_problems(self, ballot: Ballot) -> List<Text> {
  // Goes around the room, and has each person speak for themselves and for their givers.
  var voters = List<Person>(), heads = 0
  for person in @room.filter(each => each.is_eligible) {
    for member in Person.all.filter(each => each == person or @proxies.has((each, person))) {
      is_aside = ballot.aside == member or ballot.aside == person
      if not is_aside { voters.push(member) }
      if (member == person or @rules.proxies_count) and (not is_aside or @rules.aside_counts) {
        heads += 1
      }
    }
  }

  members = Person.all.count(each => each.is_eligible)
  total = ballot.in_favor + ballot.against + if ballot.abstaining is none { 0 } else { 1 }
  whole = match @rules.whole {
    :cast => ballot.in_favor + ballot.against
    :recorded => total
    :present => voters.size
    :everyone => members
  }

  var problems = List<Text>()
  if not @rules.quorum.is_met(heads, members) { problems.push("no quorum") }
  if total > voters.size { problems.push("impossible tally") }
  if ballot.abstaining is some(named) and not voters.has(named) {
    problems.push("impossible tally")
  }

  if not problems.has("impossible tally")
      and @rules.majority.is_met(ballot.in_favor, whole) != ballot.is_carried {
    problems.push("wrong result")
  }

  problems
}

// Keeps the line number and the kind of each problem in a report.
fn listed_problems(report: Str) -> List<Text> {
  report.lines().filter_map(line => {
    parts = (try line.strip_prefix("minutes:")).split_text(": ").list()
    "{parts[0]} {if parts[1].starts_with("motion") { parts[2] } else { parts[1] }}"
  })
}

test "the command agrees with a slow model" (rules: Rules, middle: List<Step>, last: Ballot)
    with scenarios {
  // Random steps seldom fill a room, so the meeting opens with three members and a proxy.
  opening: List<Step> = [:arrive(:ada), :arrive(:ben), :arrive(:cleo), :give(:dev, :ada)]
  var model = Model { rules }, written: List<Text> = ["date: 2027-03-01"], expected = List<Text>()
  for step in opening + middle + [Step.vote(last)] {
    for kind in model.apply(step) { expected.push("{written.size + 1} {kind}") }
    written.append(step_lines(step))
  }

  scenarios.run(
    main.main,
    autostart: false,
    files: [
      ("bylaws", bylaws_text(rules)),
      ("roll", roll_text),
      ("notice", "meeting: general\nsent: 2027-02-15\ndate: 2027-03-01"),
      ("minutes", written.join("\n")),
    ],
    () => {
      outcome = run_command("--bylaws bylaws --roll roll --notice notice minutes")
      expect listed_problems(outcome.stdout) == expected
      expect outcome.exit_code == if expected.is_empty() { 0 } else { 1 }
    },
  )
}
