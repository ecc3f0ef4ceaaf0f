const ada = 0
const ben = 1
const cleo = 2
const trainee = 3
const dev = 4

fn after(events: [Event], proxy_limit: Size = 1) -> Attendance {
  var attendance = Attendance([true, true, true, false, true], proxy_limit, allows_passing: true)
  for event in events { expect attendance.record(event) is none }
  attendance
}

fn refusal_after(events: [Event], last: Event, proxy_limit: Size = 1) -> Refusal? {
  var attendance = after(events, proxy_limit)
  attendance.record(last)
}

test "arriving ends a proxy for good" {
  expect after([:give_proxy(ben, ada)]).places[ben] == :proxy(ada)
  expect after([:give_proxy(ben, ada), :arrive(ben)]).places[ben] == :in_person
  expect after([:give_proxy(ben, ada), :arrive(ben), :leave(ben)]).places[ben] == :away
}

test "a holder has room again once a proxy has ended" {
  expect refusal_after([:give_proxy(ben, ada)], :give_proxy(cleo, ada)) == :excess_proxy(cleo, ada)
  for ending in [Event.arrive(ben), :withdraw_proxy(ben)] {
    expect refusal_after([:give_proxy(ben, ada), ending], :give_proxy(cleo, ada)) is none
  }
}

test "bylaws may allow no proxies at all" {
  expect refusal_after([], :give_proxy(ben, ada), proxy_limit: 0) == :excess_proxy(ben, ada)
}

test "what can't have happened is refused" {
  expect refusal_after([:arrive(ada)], :arrive(ada)) == :already_present(ada)
  expect refusal_after([:give_proxy(ben, ada)], :leave(ben)) == :not_present(ben)
  expect refusal_after([], :withdraw_proxy(ben)) == :no_proxy(ben)
  expect refusal_after([], :give_proxy(ada, ada)) == :own_proxy(ada)
  expect refusal_after([], :give_proxy(trainee, ada)) == :has_no_vote(trainee)
  expect refusal_after([], :give_proxy(ada, trainee)) == :has_no_vote(trainee)
  expect refusal_after([:arrive(ben)], :give_proxy(ben, ada)) == :giver_is_present(ben)
  expect refusal_after([:give_proxy(ben, ada)], :give_proxy(ben, cleo)) == :second_proxy(ben, ada)
}

test "every proxy is passed on, apart from the new holder's own" {
  events = [
    Event.give_proxy(ben, ada),
    :give_proxy(cleo, ada),
    :give_proxy(dev, ada),
    :pass_proxies(ada, cleo),
  ]
  expect after(events, proxy_limit: 3).places
    == [:away, :proxy(cleo), :proxy(ada), :away, :proxy(cleo)]
}

test "it's no mistake if the new holder's own proxy is the only one" {
  expect after([:give_proxy(cleo, ada), :pass_proxies(ada, cleo)]).places[cleo] == :proxy(ada)
}

test "passing that can't stand changes nothing, and gets the first reason that applies" {
  (allows_passing, from, to, reason) = each(
    (false, ada, cleo, Refusal.passing_not_allowed),
    (false, trainee, trainee, Refusal.passing_not_allowed),
    (true, trainee, trainee, Refusal.passed_to_self(trainee)),
    (true, ben, trainee, Refusal.none_to_pass(ben)),
    (true, ada, trainee, Refusal.has_no_vote(trainee)),
  )
  var attendance = Attendance([true, true, true, false], 1, allows_passing)
  expect attendance.record(:give_proxy(ben, ada)) is none
  expect attendance.record(:pass_proxies(from, to)) == reason
  expect attendance.places == [:away, :proxy(ada), :away, :away]
}

test "passing can fill a holder's limit, but not go over it" {
  given = [Event.give_proxy(ben, ada), :give_proxy(dev, cleo), :give_proxy(cleo, ada)]
  pass = Event.pass_proxies(ada, cleo)
  expect refusal_after(given[..2], pass, proxy_limit: 1) == :excess_passed(ada, cleo)
  expect refusal_after(given[..2], pass, proxy_limit: 2) is none

  // Cleo's own proxy stays with Ada, so it takes up none of Cleo's room.
  expect refusal_after(given, pass, proxy_limit: 2) is none
}

test "a proxy that was passed on counts toward the new holder's limit alone" {
  events = [Event.give_proxy(ben, ada), :pass_proxies(ada, cleo)]
  expect refusal_after(events, :give_proxy(dev, ada)) is none
  expect refusal_after(events, :give_proxy(dev, cleo)) == :excess_proxy(dev, cleo)
}

test "a second proxy is refused in the name of the holder that the first was given to" {
  passed: List<Event> = [:give_proxy(ben, ada), :pass_proxies(ada, cleo)]
  expect refusal_after(passed, :give_proxy(ben, dev)) == :second_proxy(ben, ada)

  renewed = passed + [Event.withdraw_proxy(ben), :give_proxy(ben, dev)]
  expect refusal_after(renewed, :give_proxy(ben, ada)) == :second_proxy(ben, dev)
}
