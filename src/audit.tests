import ./voting { Decision }

const sample_bylaws: Str = embed "../example/bylaws.txt"
const sample_roll: Str = embed "../example/roll.csv"
const sample_notice: Str = embed "../example/notice.txt"
const sample_minutes: Str = embed "../example/minutes.txt"
const timely_notice = "meeting: general\nsent: 2027-02-01\ndate: 2027-03-01"
const motion = "motion: Tea\nmajority: ordinary\nfor: 3\nagainst: 0\nresult: carried\n"

fn findings(notice_text: Str, minutes_text: Str) -> List<Finding> {
  rules = bylaws.read(sample_bylaws)
  members = roll.read(sample_roll)
  notice = notice.read(notice_text, rules)
  check(Records {
    minutes: minutes.read(minutes_text, members, rules, notice),
    notice,
    rules,
    roll: members,
  }).findings
}

test "the sample meeting has a mistake of each main kind" {
  expect findings(sample_notice, sample_minutes) == [
    :short_notice,
    :refused(5, :excess_proxy(4, 0)),
    :bad_vote(1, :too_many_votes),
    :bad_vote(2, :wrong_result(Decision { whole: 6, needed: 4, outcome: :failed })),
    :bad_vote(3, :no_quorum),
  ]
}

test "the quorum is tested afresh at every vote" {
  body = "present: Ada, Ben, Cleo, Dev\n{motion}leaves: Dev\n{motion}arrives: Esi\n{motion}"
  expect findings(timely_notice, "date: 2027-03-01\n{body}") == [:bad_vote(1, :no_quorum)]
}

test "a former member, a trainee and a stranger don't make up a quorum" {
  body = "present: Ada, Ben, Cleo, Hugo, Ines, Jo\n{motion}"
  expect findings(timely_notice, "date: 2027-03-01\n{body}")
    == [:stranger(2, 9), :bad_vote(0, :no_quorum)]
}

test "notice runs to the day that the meeting was really held" {
  expect findings(timely_notice, "date: 2027-02-08") == [:short_notice, :other_date_announced]
}

test "the roll is taken on the day that the meeting was really held" {
  // Hugo's last day was before the announced date.
  expect findings(timely_notice, "date: 2026-11-30\nproxy: Hugo, held by Ada")
    == [:short_notice, :other_date_announced]
}
