const over_half = Share { comparison: :more_than, numerator: 1, denominator: 2 }
const five = Quorum { size: :only(:heads(5)), counts_proxies: true, counts_aside: true }

// The first `present` of twelve members are in the room.
fn room_of(present: Size) -> Attendance {
  var room = Attendance(List.filled(12, true), 0)
  for member in 0..present { expect room.record(:arrive(member)) is none }
  room
}

fn carried(
  in_favor: Count,
  against: Count,
  abstaining: Count,
  base: Base = :for_and_against,
) -> Vote {
  Vote {
    majority: Majority { share: over_half, base },
    aside: Set(),
    tally: Tally { in_favor, against, abstaining },
    named: [],
    recorded: :carried,
  }
}

fn needed_with_ten_present(base: Base) -> Int? {
  judge(room_of(10), five, carried(4, 1, 3, base)).decision?.needed
}

test needed_with_ten_present {
  :for_and_against  => 3
  :with_abstentions => 5
  :able_to_vote     => 6
  :membership       => 7
}

test "a tie doesn't carry, and a win doesn't fail" {
  expect judge(room_of(6), five, carried(4, 2, 0)).problems == []
  expect judge(room_of(6), five, carried(3, 3, 0)).problems
    == [:wrong_result(Decision { whole: 6, needed: 4, outcome: :failed })]
  expect judge(room_of(6), five, Vote { ..carried(4, 2, 0), recorded: :failed }).problems
    == [:wrong_result(Decision { whole: 6, needed: 4, outcome: :carried })]
}

test "a member who stands aside has no vote to cast" {
  verdict = judge(room_of(6), five, Vote { ..carried(4, 2, 0), aside: Set.of([0]) })
  expect verdict.problems == [:too_many_votes] and verdict.decision is none
}

test "a vote without a quorum is reported, along with its other problems" {
  expect judge(room_of(4), five, carried(4, 0, 0)).problems == [:no_quorum]
  expect judge(room_of(4), five, carried(4, 0, 1)).problems == [:no_quorum, :too_many_votes]
}

test "a motion that had the votes but no quorum is rightly recorded as failed" {
  vote = Vote { ..carried(4, 0, 0), recorded: :failed }
  expect judge(room_of(4), five, vote).problems == [:no_quorum]
}

test "a motion that lacked the votes as well as a quorum is wrongly recorded as carried" {
  expect judge(room_of(4), five, carried(2, 2, 0)).problems
    == [:no_quorum, :wrong_result(Decision { whole: 4, needed: 3, outcome: :failed })]
}

test "huge counts are an impossible tally" {
  huge = Int.max_value()
  expect judge(room_of(6), five, carried(huge, huge, huge)).problems == [:too_many_votes]
}

test "a named vote has to be that of a member who could vote, and only once" {
  vote = Vote { ..carried(3, 1, 0), aside: Set.of([5]) }
  expect judge(room_of(6), five, Vote { ..vote, named: [3, 0, 1, 2] }).problems == []

  verdict = judge(room_of(6), five, Vote { ..vote, named: [0, 5, 6, 0] })
  expect verdict.problems == [:unable_to_vote(5), :unable_to_vote(6), :voted_twice(0)]
  expect verdict.decision is none
}
