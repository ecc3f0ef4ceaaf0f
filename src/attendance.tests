const ada = 0
const ben = 1
const cleo = 2
const trainee = 3

fn after(events: [Event], proxy_limit: Size = 1) -> Attendance {
  var attendance = Attendance([true, true, true, false], proxy_limit)
  for event in events { expect attendance.record(event) is none }
  attendance
}

fn refusal_after(events: [Event], last: Event, proxy_limit: Size = 1) -> Refusal? {
  var attendance = after(events, proxy_limit)
  attendance.record(last)
}

test "arriving ends a proxy for good" {
  expect after([:give_proxy(ben, ada)]).places[ben] == :proxy(ada)
  expect after([:give_proxy(ben, ada), :arrive(ben)]).places[ben] == :in_person
  expect after([:give_proxy(ben, ada), :arrive(ben), :leave(ben)]).places[ben] == :away
}

test "a holder has room again once a proxy has ended" {
  expect refusal_after([:give_proxy(ben, ada)], :give_proxy(cleo, ada)) == :excess_proxy(cleo, ada)
  for ending in [Event.arrive(ben), :withdraw_proxy(ben)] {
    expect refusal_after([:give_proxy(ben, ada), ending], :give_proxy(cleo, ada)) is none
  }
}

test "bylaws may allow no proxies at all" {
  expect refusal_after([], :give_proxy(ben, ada), proxy_limit: 0) == :excess_proxy(ben, ada)
}

test "what can't have happened is refused" {
  expect refusal_after([:arrive(ada)], :arrive(ada)) == :already_present(ada)
  expect refusal_after([:give_proxy(ben, ada)], :leave(ben)) == :not_present(ben)
  expect refusal_after([], :withdraw_proxy(ben)) == :no_proxy(ben)
  expect refusal_after([], :give_proxy(ada, ada)) == :own_proxy(ada)
  expect refusal_after([], :give_proxy(trainee, ada)) == :has_no_vote(trainee)
  expect refusal_after([], :give_proxy(ada, trainee)) == :has_no_vote(trainee)
  expect refusal_after([:arrive(ben)], :give_proxy(ben, ada)) == :giver_is_present(ben)
  expect refusal_after([:give_proxy(ben, ada)], :give_proxy(ben, cleo)) == :second_proxy(ben, ada)
}
