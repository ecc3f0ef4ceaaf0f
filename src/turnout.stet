// Works out who could vote on a motion, and who counted toward its quorum.
import ./attendance { Attendance, MemberId }
import ./shares { Share, reaches }

pub type Standing =
  | no_vote
  | absent
  | holder_absent(holder: MemberId)
  | in_person
  | by_proxy(holder: MemberId)
  | aside
  | aside_by_proxy(holder: MemberId)  // The member or the holder had to stand aside.

pub type Requirement = share(Share) | heads(Size)

pub type QuorumSize =
  | only(Requirement)
  | both(Requirement, Requirement)
  | either(Requirement, Requirement)

pub data Quorum { size: QuorumSize, counts_proxies: Bool, counts_aside: Bool }

pub data Turnout {
  standings: List<Standing>,  // by MemberId
  members: Size,              // all who have a vote, whether they came or not
  able_to_vote: Size,
  toward_quorum: Size,
  needed_for_quorum: Int,
}

pub fn Turnout.has_quorum(self) -> Bool { @toward_quorum >= @needed_for_quorum }

pub fn Standing.is_able_to_vote(self) -> Bool { self is :in_person | :by_proxy(_) }

// Counts the room as it is now, for a motion on which the members in `aside` may not vote.
pub fn count(room: Attendance, aside: Set<MemberId>, quorum: Quorum) -> Turnout {
  claim is_turnout(result, room, aside, quorum)
  claim every member, each in result.standings {
    each.is_able_to_vote() == can_vote(room, aside, member)
  }

  claim result.has_quorum() == is_quorate(room, aside, quorum)

  // Nobody counts twice, and nobody counts who has no vote.
  claim result.able_to_vote <= result.members and result.toward_quorum <= result.members

  standings = List.filled_by(room.places.size, member => standing(room, aside, member))
  members = room.has_vote.count(has_vote => has_vote)
  Turnout {
    members,
    able_to_vote: standings.count(each => each.is_able_to_vote()),
    toward_quorum: standings.count(each => quorum.counts(each)),
    needed_for_quorum: quorum.size.fewest_of(members),
    standings,
  }
}

fn standing(room: Attendance, aside: Set<MemberId>, member: MemberId) -> Standing {
  if not room.has_vote[member] { return :no_vote }

  match room.places[member] {
    :away => :absent
    :in_person => if aside.has(member) { :aside } else { :in_person }
    :proxy(holder) if room.places[holder] is not :in_person => :holder_absent(holder)
    :proxy(holder) if aside.has(member) or aside.has(holder) => :aside_by_proxy(holder)
    :proxy(holder) => :by_proxy(holder)
  }
}

fn Quorum.counts(self, member: Standing) -> Bool {
  match member {
    :no_vote | :absent | :holder_absent(_) => false
    :in_person => true
    :by_proxy(_) => @counts_proxies
    :aside => @counts_aside
    :aside_by_proxy(_) => @counts_proxies and @counts_aside
  }
}

fn QuorumSize.fewest_of(self, members: Size) -> Int {
  match self {
    :only(one) => one.fewest_of(members)
    :both(one, other) => max(one.fewest_of(members), other.fewest_of(members))
    :either(one, other) => min(one.fewest_of(members), other.fewest_of(members))
  }
}

fn Requirement.fewest_of(self, members: Size) -> Int {
  match self {
    :share(share) => share.fewest_of(members)
    :heads(heads) => max(heads, 1)
  }
}

// The rest of this file states the rules for the claims, in terms of who is in the room.

// The person in the room who speaks for a member: the member, or else the holder of their proxy.
pub spec fn speaker(room: Attendance, member: Int) -> Int? {
  if room.has_vote.get(member) != true { return none }
  match room.places.get(member) {
    some(:in_person) => member
    some(:proxy(holder)) if room.places.get(holder) is some(:in_person) => holder
    else => none
  }
}

pub spec fn can_vote(room: Attendance, aside: Set<MemberId>, member: Int) -> Bool {
  speaker(room, member) is some(person) and not aside.has(member) and not aside.has(person)
}

pub spec fn membership(room: Attendance) -> Int { room.has_vote.count(has_vote => has_vote) }

pub spec fn voters(room: Attendance, aside: Set<MemberId>) -> Int {
  range_list(0, room.places.size).count(member => can_vote(room, aside, member))
}

spec fn attends(room: Attendance, aside: Set<MemberId>, quorum: Quorum, member: Int) -> Bool {
  speaker(room, member) is some(person)
    and (person == member or quorum.counts_proxies)
    and (can_vote(room, aside, member) or quorum.counts_aside)
}

spec fn meets(heads: Int, requirement: Requirement, members: Int) -> Bool {
  match requirement {
    :share(share) => reaches(heads, share, members)
    :heads(needed) => heads >= needed
  }
}

spec fn attending(room: Attendance, aside: Set<MemberId>, quorum: Quorum) -> Int {
  range_list(0, room.places.size).count(member => attends(room, aside, quorum, member))
}

spec fn is_enough(heads: Int, size: QuorumSize, members: Int) -> Bool {
  heads >= 1 and match size {
    :only(one) => meets(heads, one, members)
    :both(one, other) => meets(heads, one, members) and meets(heads, other, members)
    :either(one, other) => meets(heads, one, members) or meets(heads, other, members)
  }
}

pub spec fn is_quorate(room: Attendance, aside: Set<MemberId>, quorum: Quorum) -> Bool {
  is_enough(attending(room, aside, quorum), quorum.size, membership(room))
}

spec fn is_standing(shown: Standing, room: Attendance, aside: Set<MemberId>, member: Int) -> Bool {
  person = speaker(room, member)
  may_vote = can_vote(room, aside, member)
  match shown {
    :no_vote => room.has_vote.get(member) == false
    :absent => room.has_vote.get(member) == true and room.places.get(member) is some(:away)
    :holder_absent(holder) => room.places.get(member) == :proxy(holder) and person is none
    :in_person => person == member and may_vote
    :aside => person == member and not may_vote
    :by_proxy(holder) => person == holder and holder != member and may_vote
    :aside_by_proxy(holder) => person == holder and holder != member and not may_vote
  }
}

// Every part of the turnout is right. The number needed is the fewest that would be a quorum.
pub spec fn is_turnout(
  turnout: Turnout,
  room: Attendance,
  aside: Set<MemberId>,
  quorum: Quorum,
) -> Bool {
  turnout.standings.size == room.places.size
    and every member, each in turnout.standings { is_standing(each, room, aside, member) }
    and turnout.members == membership(room)
    and turnout.able_to_vote == voters(room, aside)
    and turnout.toward_quorum == attending(room, aside, quorum)
    and every heads: Int {
      (heads >= turnout.needed_for_quorum) == is_enough(heads, quorum.size, membership(room))
    }
}
