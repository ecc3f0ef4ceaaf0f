// Runs the real command on generated meetings, and compares its whole report with the model's.
import sim
import server/scenarios { run_command, write_file }
import ../command { Files, arguments, run_on, with_files }
import ./meetings {
  Agenda, Ballot, Few, Kind, Notice, People, Person, Proposal, Rules, Step, Votes,
}
import ./model { Model, refusal }
import ./writing { bylaws_text, notice_text, roll_text }

fn Model.files(self) -> Files {
  Files {
    bylaws: bylaws_text(@rules, @agenda),
    roll: roll_text,
    notice: notice_text(@notice, @agenda),
    minutes: @minutes.join("\n"),
  }
}

fn Model.compare_with_command(self) { expect run_on(@files()) == @expected() }

// Random steps seldom fill a room, so a meeting opens with three members and a proxy.
const opening: List<Step> = [:arrive(:ada), :arrive(:ben), :arrive(:cleo), :give(:dev, :ada)]

// It's in time for the longest period that's drawn.
const timely_notice = Notice { sent: :feb_25, meeting_date: :mar_1 }

fn opened_meeting(
  rules: Rules,
  steps: [Step],
  notice: Notice = timely_notice,
  agenda: Agenda? = none,
) -> Model {
  var model = Model(rules, notice, agenda)
  for step in opening { model.add(step) }
  for step in steps { model.add(step) }
  model
}

test "the command agrees with a slow model" (
  rules: Rules,
  notice: Notice,
  middle: List<Step>,
  last: Ballot,
) with scenarios {
  opened_meeting(rules, middle + [Step.vote(last)], notice).compare_with_command()
}

// Nearly every random meeting has several mistakes, and one would cover for another that's missed.
test "it agrees on meetings that are in order until their last step" (
  rules: Rules,
  middle: List<Step>,
  last: Step,
) with scenarios {
  var model = Model(rules, timely_notice)
  for step in opening + middle {
    var next = copy model
    next.add(step)
    if next.problems.is_empty() { model = next }
  }

  model.compare_with_command()
  model.add(last)
  model.compare_with_command()
}

// Random steps seldom pass on a proxy that someone holds, let alone pass it on again.
test "it agrees on meetings in which proxies keep changing hands" (rules: Rules, ballot: Ballot)
    with scenarios {
  var model = Model(Rules { ..rules, may_pass_on: true }, timely_notice)
  eligible = Person.all.filter(each => each.is_eligible)
  for _ in 0..10 {
    model.add(:give(sim.one_of(eligible), sim.one_of(eligible)))
    if not model.proxies.is_empty() {
      model.add(:pass_on(sim.one_of(model.proxies).1, sim.one_of(eligible)))
    }

    person = sim.one_of(eligible)
    moves = [Step.arrive(person), :leave(person), :withdraw(person)]
    model.add(sim.one_of(moves.filter(step => model.makes_sense(step))))
    model.add(:vote(ballot))
  }

  model.compare_with_command()
}

test "the bylaw on passing makes no difference unless proxies are passed" (
  rules: Rules,
  middle: List<Step>,
  last: Ballot,
) with scenarios {
  model =
    opened_meeting(rules, middle.filter(step => step is not :pass_on(_, _)) + [Step.vote(last)])
  settings: List<Bool?> = [none, false, true]
  for may_pass_on in settings {
    bylaws = bylaws_text(Rules { ..rules, may_pass_on })
    expect run_on(Files { ..model.files(), bylaws }) == model.expected()
  }
}

// Random tallies are seldom sound, so `unopposed` has little but its quorum to go wrong.
type Business =
  | step(Step)
  | put(Proposal, Ballot)
  | unopposed(Proposal, aside: People)
  | not_put(Few)

// Wraps a drawn position around to an item that the agenda has.
fn Model.position(self, drawn: Few?) -> Few? {
  if @items().is_empty() { none } else { Few.of((try drawn) % @items().size) }
}

fn Model.take_up(edit self, business: Business) {
  match business {
    :step(step) => @add(step)
    :put(proposal, ballot) =>
      @add(:vote(ballot), Proposal { ..proposal, item: @position(proposal.item) })
    :unopposed(proposal, aside) => @take_up(:put(proposal, Ballot {
      aside,
      in_favor: :names(:ada, [:ben, :dev]),
      against: :number(0),
      abstaining: :number(0),
      is_carried: true,
    }))
    :not_put(drawn) => if @position(drawn) is some(at) { @leave_unput(at) }
  }
}

test "it agrees on meetings that have an agenda" (
  rules: Rules,
  notice: Notice,
  agenda: Agenda,
  meeting: List<Business>,
) with scenarios {
  var model = opened_meeting(rules, [], notice, agenda)
  for business in meeting { model.take_up(business) }
  model.compare_with_command()
}

// Random motions seldom come back to an item, or have the agenda as their only mistake.
test "it agrees on every kind of motion on an item, before and after it's decided" (
  rules: Rules,
  agenda: Agenda,
  item: Few,
  first: Kind,
) with scenarios {
  // There's a quorum unless Cleo stands aside.
  tight = Rules {
    ..rules,
    quorum: :one(:heads(4)),
    proxies_count: true,
    aside_counts: false,
    proxy_limit: none,
  }

  var model = opened_meeting(tight, [], Notice { ..timely_notice, sent: :feb_26 }, agenda)

  amendments =
    Kind.all.map(kind => Business.unopposed(Proposal { kind, item, is_amendment: true }, []))
  votes = Kind.all.map(kind => Business.unopposed(Proposal { kind, item }, []))
  first_vote = Proposal { kind: first, item }
  middle: List<Business> = [
    :unopposed(first_vote, aside: [:cleo]),
    :not_put(item),
    :unopposed(first_vote, []),
  ]
  for business in amendments + middle + amendments + votes + [Business.not_put(item)] {
    model.take_up(business)
  }

  model.compare_with_command()
}

// A random tally is seldom incomplete.
test "it agrees on every small tally that has no abstain line" (rules: Rules, aside: People)
    with scenarios {
  var model = opened_meeting(rules, [])
  counts: List<Votes> = [:number(0), :number(1), :number(2)]
  for in_favor in counts {
    for against in counts {
      for is_carried in [true, false] {
        model.add(:vote(Ballot { aside, in_favor, against, abstaining: none, is_carried }))
      }
    }
  }

  model.compare_with_command()
}

test "a vote that's confirmed despite a misspelled name is just as it really was" (
  rules: Rules,
  middle: List<Step>,
  aside: People,
  is_carried: Bool,
) with scenarios {
  // A random tally is seldom possible, and so is seldom confirmed.
  last = Ballot {
    aside,
    in_favor: :number(2),
    against: :number(0),
    abstaining: :number(0),
    is_carried,
  }

  model = opened_meeting(rules, middle + [Step.vote(last)])
  with_files(model.files(), () => {
    for at, line in model.minutes {
      named = Person.all.first_where(person => line.contains(" {person.name}")) else continue
      var minutes = copy model.minutes
      minutes[at] = line.replace(" {named.name}", " x{named.name}")
      write_file("minutes.txt", minutes.join("\n"))

      outcome = run_command(arguments)
      if refusal(minutes) is some(refused) {
        expect outcome == refused
        continue
      }

      expect outcome.exit_code == 1
      for paragraph in outcome.stdout.split_text("\n\n") {
        expect not paragraph.ends_with(", confirmed") or model.motions.has(paragraph)
      }
    }
  })
}

test "none, in any case, gives the same report as 0 or a blank aside" (
  rules: Rules,
  middle: List<Step>,
  last: Ballot,
  capitals: [Bool; 4],
) with scenarios {
  var word = ""
  for at, is_capital in capitals {
    word.push_char(Char(if is_capital { "NONE"[at] } else { "none"[at] }))
  }

  // These give every meeting a place for the word on each kind of line.
  closing: List<Step> = [
    :vote(Ballot { ..last, aside: [] }),
    :vote(Ballot { ..last, in_favor: :number(0) }),
    :vote(Ballot { ..last, against: :number(0) }),
    :vote(Ballot { ..last, abstaining: :number(0) }),
  ]

  model = opened_meeting(rules, middle + closing)
  minutes = model.minutes.map(line => match line {
    "aside: " => "aside: {word}"
    else => line.replace(": 0", ": {word}")
  })

  expect run_on(Files { ..model.files(), minutes: minutes.join("\n") }) == model.expected()
}

// Renames everyone on the roll, so that with two apostrophes, ada becomes 'a'da.
fn respelled(text: Str, first: Str, second: Str) -> Text {
  var renamed = Text(text)
  for person in Person.all.filter(each => each is not :stranger) {
    name = person.name
    renamed = renamed.replace(name, "{first}{name[..1]}{second}{name[1..]}")
  }

  renamed
}

// The roll, and each line of the minutes, gets its own choice of characters that are `alike`.
fn compare_respelled(rules: Rules, steps: List<Step>, alike: [Text]) {
  model = opened_meeting(rules, steps)
  (first, second) = (sim.one_of(alike), sim.one_of(alike))
  minutes = model.minutes.map(line => respelled(line, sim.one_of(alike), sim.one_of(alike)))
  var expected = model.expected()
  expected.stdout = respelled(expected.stdout, first, second)

  roll = respelled(roll_text, first, second)
  expect run_on(Files { ..model.files(), roll, minutes: minutes.join("\n") }) == expected
}

test "whichever apostrophes each line has, the report is the same, with the roll's spelling" (
  rules: Rules,
  middle: List<Step>,
  last: Ballot,
) with scenarios {
  compare_respelled(rules, middle + [Step.vote(last)], ["'", "\u{2018}", "\u{2019}", "\u{2bc}"])
}

test "whichever letters i each line has, the report is the same, with the roll's spelling" (
  rules: Rules,
  middle: List<Step>,
  last: Ballot,
) with scenarios {
  compare_respelled(rules, middle + [Step.vote(last)], ["I", "i", "\u{130}", "\u{131}"])
}
