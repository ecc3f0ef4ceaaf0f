import ./attendance { Event }

const half = Requirement.share(Share { comparison: :at_least, numerator: 1, denominator: 2 })
const generous = Quorum { size: :only(half), counts_proxies: true, counts_aside: true }

// Six voting members, and one who has no vote.
fn room_after(events: [Event]) -> Attendance {
  var room = Attendance([true, true, true, true, true, true, false], 2)
  for event in events { expect room.record(event) is none }
  room
}

test "each member has one standing" {
  room = room_after([
    :arrive(0),
    :arrive(1),
    :arrive(6),
    :give_proxy(2, 0),
    :give_proxy(3, 1),
    :give_proxy(4, 5),
  ])
  turnout = count(room, Set.of([1]), generous)
  expect turnout.standings
    == [:in_person, :aside, :by_proxy(0), :aside_by_proxy(1), :holder_absent(5), :absent, :no_vote]
  expect turnout.members == 6 and turnout.able_to_vote == 2 and turnout.toward_quorum == 4

  expect count(room, Set.of([1]), Quorum { ..generous, counts_proxies: false }).toward_quorum == 2
  expect count(room, Set.of([1]), Quorum { ..generous, counts_aside: false }).toward_quorum == 2
}

test "a proxy lapses while its holder is out" {
  events = [Event.arrive(0), :arrive(1), :give_proxy(2, 0), :leave(0), :arrive(0)]
  expect count(room_after(events[..3]), Set(), generous).has_quorum()
  expect count(room_after(events[..4]), Set(), generous).toward_quorum == 1
  expect count(room_after(events), Set(), generous).has_quorum()
}

test "a proxy doesn't follow its holder's own proxy" {
  room = room_after([:arrive(0), :give_proxy(2, 1), :give_proxy(1, 0)])
  expect count(room, Set(), generous).standings[..3]
    == [:in_person, :by_proxy(0), :holder_absent(1)]
}

test "a quorum may have two requirements" {
  expect QuorumSize.both(half, :heads(5)).fewest_of(6) == 5
  expect QuorumSize.either(half, :heads(5)).fewest_of(6) == 3
}

test "an empty room is never a quorum" {
  expect not count(Attendance([], 0), Set(), generous).has_quorum()
}
