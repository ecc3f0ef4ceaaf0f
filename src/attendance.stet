// Follows who is in the room, and who holds whose proxy.

// A member's position on the roll.
pub type MemberId = Size

// Each member has just one of these, so nobody can be both present and represented.
pub type Place = away | in_person | proxy(holder: MemberId)

pub type Event =
  | arrive(MemberId)
  | leave(MemberId)
  | give_proxy(giver: MemberId, holder: MemberId)
  | withdraw_proxy(MemberId)
  | pass_proxies(from: MemberId, to: MemberId)

// Why an event can't have happened as it's recorded.
pub type Refusal =
  | already_present(MemberId)
  | not_present(MemberId)
  | has_no_vote(MemberId)
  | own_proxy(MemberId)
  | giver_is_present(MemberId)
  | second_proxy(giver: MemberId, first_holder: MemberId)
  | excess_proxy(giver: MemberId, holder: MemberId)
  | no_proxy(MemberId)
  | passing_not_allowed
  | passed_to_self(MemberId)
  | none_to_pass(MemberId)
  | excess_passed(from: MemberId, to: MemberId)

pub type Attendance {
  pub readonly has_vote: List<Bool>,
  pub readonly places: List<Place>,
  // The holder that each member named in their latest proxy, who may have passed it on since.
  pub readonly first_holders: List<MemberId?>,
  pub readonly proxy_limit: Size,
  pub readonly allows_passing: Bool,
}
  claim @places.size == @has_vote.size and @first_holders.size == @has_vote.size
  // Nobody holds more proxies than the bylaws allow.
  claim every holder: MemberId {
    @places.count(place => place == :proxy(holder)) <= @proxy_limit
  }
  // A proxy is always between two different voting members.
  claim every giver, place in @places {
    if place is :proxy(holder) {
      holder < @places.size and holder != giver and @has_vote[giver] and @has_vote[holder]
    }
  }

pub fn Attendance.new(
  has_vote: [Bool],
  proxy_limit: Size,
  allows_passing: Bool = false,
) -> Attendance {
  claim result.has_vote == has_vote and result.proxy_limit == proxy_limit
  claim result.allows_passing == allows_passing
  claim every place in result.places { place is :away }

  Attendance {
    has_vote,
    places: List.filled(has_vote.size, Place.away),
    first_holders: List.filled(has_vote.size, none),
    proxy_limit,
    allows_passing,
  }
}

// Applies the event, or else changes nothing and says why.
pub fn Attendance.record(edit self, event: Event) -> Refusal? {
  claim @has_vote == old @has_vote and @proxy_limit == old @proxy_limit
  claim self == (old self).after(event)
  claim (result is none) == is_possible(old self, event)
  claim if result is some(reason) {
    @places == old @places and is_reason(reason, old self, event)
  }

  // Arriving in person ends a member's proxy, and leaving doesn't bring it back.
  claim if event is :arrive(member) { @places[member] is :in_person }
  claim if result is none and event is :leave(member) { @places[member] is :away }
  claim if result is none and event is :withdraw_proxy(giver) { @places[giver] is :away }
  claim if result is none and event is :give_proxy(giver, holder) {
    @places[giver] == :proxy(holder)
  }

  // Passing proxies on moves all that the holder has, apart from the new holder's own. Otherwise
  // nobody is moved, or given a representative, by what someone else does.
  claim every member, place in @places {
    before = (old @places)[member]
    if result is none and event is :pass_proxies(from, to) {
      place == if before == :proxy(from) and member != to { Place.proxy(to) } else { before }
    } else {
      member == event.subject() or place == before
    }
  }

  if @refusal(event) is some(reason) { return reason }

  match event {
    :arrive(member) => @places[member] = :in_person
    :leave(member) | :withdraw_proxy(member) => @places[member] = :away
    :give_proxy(giver, holder) => {
      @places[giver] = :proxy(holder)
      @first_holders[giver] = holder
    }
    :pass_proxies(from, to) => pass_on(edit @places, from, to)
  }

  none
}

fn pass_on(edit places: List<Place>, from: MemberId, to: MemberId) {
  claim places == passed_on(old places, from, to)

  for giver, edit place in places {
    if place == :proxy(from) and giver != to { place = :proxy(to) }
  }
}

// An event like this shows that a line is wrong or missing, so the room may not be as it's
// recorded. A proxy that's merely disallowed leaves no such doubt.
pub fn Attendance.contradicts(self, event: Event) -> Bool {
  claim result == is_contradiction(self, event)

  match event {
    :give_proxy(giver, holder) => giver == holder or @places[giver] is :in_person
    :pass_proxies(_, _) => @refusal(event) is some(:passed_to_self(_) | :none_to_pass(_))
    :arrive(_) | :leave(_) | :withdraw_proxy(_) => @refusal(event) is not none
  }
}

fn Attendance.refusal(self, event: Event) -> Refusal? {
  match event {
    :arrive(member) => if @places[member] is :in_person { :already_present(member) } else { none }
    :leave(member) => if @places[member] is :in_person { none } else { :not_present(member) }
    :withdraw_proxy(giver) => if @places[giver] is :proxy(_) { none } else { :no_proxy(giver) }
    :give_proxy(giver, holder) => @proxy_refusal(giver, holder)
    :pass_proxies(from, to) => @passing_refusal(from, to)
  }
}

fn Attendance.proxy_refusal(self, giver: MemberId, holder: MemberId) -> Refusal? {
  if giver == holder { return :own_proxy(giver) }
  if not @has_vote[giver] { return :has_no_vote(giver) }
  if not @has_vote[holder] { return :has_no_vote(holder) }

  match @places[giver] {
    :in_person => :giver_is_present(giver)
    :proxy(_) => {
      first_holder = @first_holders[giver] else panic("it's noted whenever a proxy is given")
      :second_proxy(giver, first_holder)
    }
    :away => if @held_by(holder) >= @proxy_limit { :excess_proxy(giver, holder) } else { none }
  }
}

fn Attendance.passing_refusal(self, from: MemberId, to: MemberId) -> Refusal? {
  if not @allows_passing { return :passing_not_allowed }
  if from == to { return :passed_to_self(from) }

  held = @held_by(from)
  if held == 0 { return :none_to_pass(from) }
  if not @has_vote[to] { return :has_no_vote(to) }

  passed = if @places[to] == :proxy(from) { held - 1 } else { held }
  if @held_by(to) + passed > @proxy_limit { :excess_passed(from, to) } else { none }
}

fn Attendance.held_by(self, holder: MemberId) -> Size {
  @places.count(place => place == :proxy(holder))
}

// The rest of this file states the rules for the claims.

spec fn Event.subject(self) -> MemberId {
  match self {
    :arrive(member) | :leave(member) | :withdraw_proxy(member) | :give_proxy(member, _) => member
    :pass_proxies(from, _) => from
  }
}

pub spec fn is_possible(attendance: Attendance, event: Event) -> Bool {
  place = attendance.places.get(event.subject())
  match event {
    :arrive(_) => place is some(:away) or place is some(:proxy(_))
    :leave(_) => place is some(:in_person)
    :withdraw_proxy(_) => place is some(:proxy(_))
    :give_proxy(giver, holder) => place is some(:away)
      and giver != holder
      and attendance.has_vote.get(giver) == true
      and attendance.has_vote.get(holder) == true
      and attendance.places.count(each => each == :proxy(holder)) < attendance.proxy_limit
    :pass_proxies(from, to) => has_proxies_to_pass(attendance, from, to)
      and attendance.has_vote.get(to) == true
      and not would_hold_too_many(attendance, from, to)
  }
}

spec fn has_proxies_to_pass(attendance: Attendance, from: MemberId, to: MemberId) -> Bool {
  attendance.allows_passing and from != to and attendance.places.has(:proxy(from))
}

spec fn would_hold_too_many(attendance: Attendance, from: MemberId, to: MemberId) -> Bool {
  passed_on(attendance.places, from, to).count(each => each == :proxy(to)) > attendance.proxy_limit
}

spec fn passed_on(places: [Place], from: MemberId, to: MemberId) -> [Place] {
  range_list(0, places.size).map(giver => if places[giver] == :proxy(from) and giver != to {
    Place.proxy(to)
  } else {
    places[giver]
  })
}

pub spec fn is_contradiction(attendance: Attendance, event: Event) -> Bool {
  not is_possible(attendance, event) and match event {
    :give_proxy(giver, holder) =>
      giver == holder or attendance.places.get(giver) is some(:in_person)
    :pass_proxies(from, to) =>
      attendance.allows_passing and (from == to or not attendance.places.has(:proxy(from)))
    :arrive(_) | :leave(_) | :withdraw_proxy(_) => true
  }
}

pub spec fn empty_room(has_vote: [Bool], proxy_limit: Size, allows_passing: Bool) -> Attendance {
  require has_vote.size <= 1 << 48

  Attendance {
    has_vote,
    places: has_vote.map(_ => Place.away),
    first_holders: List.filled(has_vote.size, none),
    proxy_limit,
    allows_passing,
  }
}

pub spec fn Attendance.after(self, event: Event) -> Attendance {
  if not is_possible(self, event) { return self }

  places = match event {
    :arrive(member) => @places.with_item_at(member, :in_person)
    :leave(member) | :withdraw_proxy(member) => @places.with_item_at(member, :away)
    :give_proxy(giver, holder) => @places.with_item_at(giver, :proxy(holder))
    :pass_proxies(from, to) => passed_on(@places, from, to)
  }

  first_holders = if event is :give_proxy(giver, holder) {
    @first_holders.with_item_at(giver, holder)
  } else {
    @first_holders
  }

  Attendance { ..self, places, first_holders }
}

// What the refusal says is so, and it's about this event. Where proxies are passed on, it's the
// first reason that applies.
pub spec fn is_reason(reason: Refusal, attendance: Attendance, event: Event) -> Bool {
  place = attendance.places.get(event.subject())
  match reason {
    :already_present(member) => event == :arrive(member) and place is some(:in_person)
    :not_present(member) => event == :leave(member) and place is not some(:in_person)
    :no_proxy(giver) => event == :withdraw_proxy(giver) and place is not some(:proxy(_))
    :own_proxy(member) => event == :give_proxy(member, member)
    :has_no_vote(member) => attendance.has_vote.get(member) == false and match event {
      :give_proxy(giver, holder) => member == giver or member == holder
      :pass_proxies(from, to) => member == to and has_proxies_to_pass(attendance, from, to)
      else => false
    }
    :giver_is_present(member) =>
      event is :give_proxy(giver, _) and member == giver and place is some(:in_person)
    :second_proxy(member, first_holder) => event is :give_proxy(giver, _)
      and member == giver
      and place is some(:proxy(_))
      and attendance.first_holders[giver] == first_holder
    :excess_proxy(giver, holder) => event == :give_proxy(giver, holder)
      and attendance.places.count(each => each == :proxy(holder)) == attendance.proxy_limit
    :passing_not_allowed => event is :pass_proxies(_, _) and not attendance.allows_passing
    :passed_to_self(member) => event == :pass_proxies(member, member) and attendance.allows_passing
    :none_to_pass(member) => event is :pass_proxies(from, to)
      and member == from
      and attendance.allows_passing
      and from != to
      and not attendance.places.has(:proxy(from))
    :excess_passed(from, to) => event == :pass_proxies(from, to)
      and has_proxies_to_pass(attendance, from, to)
      and attendance.has_vote.get(to) == true
      and would_hold_too_many(attendance, from, to)
  }
}
