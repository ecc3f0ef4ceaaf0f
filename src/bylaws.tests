import ./lines { Unreadable }

const sample: Str = embed "../example/bylaws.txt"
const over_half = Share { comparison: :more_than, numerator: 1, denominator: 2 }
const two_thirds = Share { comparison: :at_least, numerator: 2, denominator: 3 }

test "the sample bylaws" {
  expect read(sample) == Bylaws {
    notice_periods: Map.of_pairs([
      ("general", NoticePeriod { days: 14, in_clear_days: false }),
      ("special", NoticePeriod { days: 7, in_clear_days: true }),
    ]),
    quorum: Quorum {
      size: :both(:share(over_half), :heads(3)),
      counts_proxies: true,
      counts_aside: false,
    },
    proxy_limit: 1,
    allows_passing: false,
    majorities: Map.of_pairs([
      ("ordinary", Majority { share: over_half, base: :for_and_against }),
      ("special", Majority { share: two_thirds, base: :with_abstentions }),
    ]),
    motion_notice: Map(),
  }
}

test parse_quorum_size {
  "at least 1 member"                              => :only(:heads(1))
  "at least 2/3 of members or at least 50 members" => :either(:share(two_thirds), :heads(50))
  "at least 1 member and at least 2 members or at least 3 members" => none
  "1/2 of members"                                 => none
}

test parse_share {
  "at least 75%"                    => Share { comparison: :at_least, numerator: 75, denominator: 100 }
  "at least 1/1"                    => Share { comparison: :at_least, numerator: 1, denominator: 1 }
  "more than 1/1"                   => none
  "at least 3/2"                    => none
  "at least 0/2"                    => none
  "at least 1/0"                    => none
  "at least 66.7%"                  => none
  "at least 1/99999999999999999999" => none
}

test "proxies may be unlimited" {
  expect read(sample.replace("holder: 1", "holder: Unlimited")).proxy_limit == no_limit
}

test "proxies may be passed on only if the bylaws say so" {
  expect read("{sample}Proxies may be  passed on: YES").allows_passing
  expect read("{sample}proxies may be passed on: no") == read(sample)
}

test "the rule on passing proxies is refused if it's repeated or unclear" {
  label = "proxies may be passed on"
  expect read("{sample}{label}: {each("", "sometimes", "none")}") fails Unreadable { line: 12, .. }

  repeated = "{label}: {each("yes", "no")}\n{label}: {each("yes", "no")}"
  expect read(sample + repeated) fails Unreadable { line: 13, .. }
}

test "a rule that's unknown, repeated or unclear is refused" {
  extra = each(
    "quorom: at least 3 members",
    "quorum: at least 3 members",
    "General Notice: 7 days",
    "annual notice: 2 weeks",
    "ordinary majority: more than 1/2 of all members",
    "simple majority: more than 1/2",
    "simple majority: half of all members",
  )
  expect read(sample + extra) fails Unreadable { line: 12, .. }
}

test "a setting that's unclear is refused" {
  expect read(sample.replace(" and at least 3", " plus 3")) fails Unreadable { line: 4, .. }
  expect read(sample.replace("quorum: yes", "quorum: maybe")) fails Unreadable { line: 5, .. }
  expect read(sample.replace("holder: 1", "holder: -1")) fails Unreadable { line: 9, .. }
}

test "no rule has a default" {
  label = each(
    "quorum",
    "proxies per holder",
    "proxies count toward quorum",
    "standing aside counts toward quorum",
  )
  expect read(sample.replace("\n{label}:", "\n# {label}:")) fails Unreadable {
    line: none,
    message: "there's no \"{label}\" line",
  }
}

test "notice for motions may come above or below its majority" {
  text = "Notice for Special motions: 21 clear days\n{sample}notice for ordinary motions: NONE"
  expect read(text).motion_notice == Map.of_pairs([
    ("special", MotionNotice.period(NoticePeriod { days: 21, in_clear_days: true })),
    ("ordinary", MotionNotice.not_needed),
  ])
}

test "notice for motions is refused if it's repeated or unclear" {
  extra = each(
    "notice for special motions: none",
    "notice for ordinary motions:",
    "notice for ordinary motions: 3 weeks",
    "notice for general motions: none",
    "notice for motions: none",
    "annual notice: none",
  )
  expect read("{sample}notice for special motions: none\n{extra}") fails Unreadable { line: 13, .. }
}

test "however a period for motions is worded, it's either applied to them or refused" {
  subject = each("motion", "Motions", "RESOLUTION", "resolutions", "major\u{ad}ity")
  before =
    each("", "notice ", "notice for ", "for ") + each("", "special ", "special-", "special (")
  after = each("", "'", "\u{2019}s", ")", " meeting") + each("", " notice", " notice period")
  rules = read("{sample}{before}{subject}{after}: 60 days") catch e {
    expect e.line == 12
    if after == " notice" { expect e.message.contains(`"notice for NAME motions"`) }
    return
  }

  expect rules.motion_notice.get("special")
    == MotionNotice.period(NoticePeriod { days: 60, in_clear_days: false })
}

test "any other words are a kind of meeting" {
  kind =
    each("annual general", "promotions", "d\u{e9}motion", "motionless", "majorities", "motion2")
  expect read("{sample}{kind} notice: 60 days").notice_periods.get(kind)?.days == 60
}
