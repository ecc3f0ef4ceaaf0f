// Judges one recorded vote against the room as it was at that moment.
import ./attendance { Attendance, MemberId }
import ./shares { Share, reaches }
import ./turnout { Quorum, Turnout, can_vote, is_quorate, is_turnout, membership, voters }

// What a majority is a share of. This is how the bylaws say what an abstention does.
pub table Base     | words: Str {
  for_and_against  | "votes for and against"
  with_abstentions | "votes and abstentions"
  able_to_vote     | "members present"
  membership       | "all members"
}

pub data Majority { share: Share, base: Base }

pub type Count = Int where it >= 0

pub data Tally {
  in_favor: Count,
  against: Count,
  abstaining: Count?,  // none if the motion has no `abstain` line
}

pub type Outcome = carried | failed

pub data Vote {
  majority: Majority,
  aside: Set<MemberId>,
  tally: Tally,
  named: List<MemberId>,  // whose votes are in the tally, as far as the minutes say
  recorded: Outcome,
}

// What the votes come to: `needed` of `whole` had to be in favor.
pub data Decision { whole: Size, needed: Int, outcome: Outcome }

pub type Problem =
  | no_quorum
  | too_many_votes
  | unable_to_vote(MemberId)
  | voted_twice(MemberId)
  | incomplete_tally
  | wrong_result(Decision)

// There's no decision if the tally is impossible or incomplete.
pub data Verdict { turnout: Turnout, decision: Decision?, problems: List<Problem> }

pub fn Tally.total(self) -> i128 { i128(@in_favor) + @against + (@abstaining else 0) }

pub fn judge(room: Attendance, quorum: Quorum, vote: Vote) -> Verdict {
  claim is_verdict(result, room, quorum, vote)

  // Whatever the bylaws say, a vote that passes has no more votes than there are members, and
  // nothing is carried that nobody voted for.
  claim if result.problems.is_empty() {
    vote.tally.total() <= membership(room) and (vote.recorded is :failed or vote.tally.in_favor > 0)
  }

  // Bylaws that ask for more than half never let a motion through on a tie or a defeat.
  claim if result.problems.is_empty() and vote.recorded is :carried {
    reaches(1, vote.majority.share, 2) or vote.tally.in_favor > vote.tally.against
  }

  // A secretary who corrects a result to "carried", as they're told to, has a sound decision.
  claim every problem in result.problems {
    if problem is :wrong_result(decision) and decision.outcome is :carried {
      is_sound(room, quorum, Vote { ..vote, recorded: :carried })
    }
  }

  present = turnout.count(room, vote.aside, quorum)
  var problems = List<Problem>()
  if not present.has_quorum() { problems.push(:no_quorum) }

  impossibilities = check_tally(vote, present)
  if not impossibilities.is_empty() {
    return Verdict { turnout: present, decision: none, problems: problems + impossibilities }
  }

  if needs_abstain_line(vote.majority, vote.tally, present) {
    problems.push(:incomplete_tally)
    return Verdict { turnout: present, decision: none, problems }
  }

  // Without a quorum, "failed" is the right record however the votes went.
  decision = decide(vote.majority, vote.tally, present)
  if decision.outcome != vote.recorded and (present.has_quorum() or vote.recorded is :carried) {
    problems.push(:wrong_result(decision))
  }

  Verdict { turnout: present, decision, problems }
}

fn check_tally(vote: Vote, present: Turnout) -> List<Problem> {
  claim every problem: Problem {
    result.has(problem) == spoils_tally(problem, vote.tally, vote.named, present)
  }

  claim result.is_empty()
    == (vote.tally.total() <= present.able_to_vote
      and are_distinct(vote.named)
      and every member in vote.named { present.standings.get(member)?.is_able_to_vote() == true })

  var problems = List<Problem>(), seen = Set<MemberId>()
  if vote.tally.total() > present.able_to_vote { problems.push(:too_many_votes) }

  for at, member in vote.named {
    invariant every other: MemberId { seen.has(other) == vote.named[..at].has(other) }
    invariant every problem: Problem {
      problems.has(problem) == spoils_tally(problem, vote.tally, vote.named[..at], present)
    }

    if seen.has(member) {
      problems.push(:voted_twice(member))
    } else if not present.standings[member].is_able_to_vote() {
      problems.push(:unable_to_vote(member))
    }

    seen.add(member)
  }

  problems
}

// Abstentions never help a motion, so it's enough to try the most that there could have been.
fn needs_abstain_line(majority: Majority, tally: Tally, present: Turnout) -> Bool {
  require tally.total() <= present.able_to_vote

  if tally.abstaining is not none { return false }
  fullest = Tally { ..tally, abstaining: present.able_to_vote - tally.in_favor - tally.against }
  decide(majority, fullest, present).outcome != decide(majority, tally, present).outcome
}

fn decide(majority: Majority, tally: Tally, present: Turnout) -> Decision {
  require tally.total() <= present.able_to_vote

  whole: Size = match majority.base {
    :for_and_against => tally.in_favor + tally.against
    :with_abstentions => tally.in_favor + tally.against + (tally.abstaining else 0)
    :able_to_vote => present.able_to_vote
    :membership => present.members
  }

  needed = majority.share.fewest_of(whole)
  Decision { whole, needed, outcome: if tally.in_favor >= needed { :carried } else { :failed } }
}

// The rest of this file states the rules for the claims.

spec fn is_possible(room: Attendance, vote: Vote) -> Bool {
  vote.tally.in_favor + vote.tally.against + (vote.tally.abstaining else 0)
      <= voters(room, vote.aside)
    and are_distinct(vote.named)
    and every member in vote.named { can_vote(room, vote.aside, member) }
}

spec fn are_distinct(members: [MemberId]) -> Bool {
  every later in 0..members.size {
    every earlier in 0..later { members[earlier] != members[later] }
  }
}

spec fn spoils_tally(problem: Problem, tally: Tally, named: [MemberId], present: Turnout) -> Bool {
  match problem {
    :too_many_votes => tally.total() > present.able_to_vote
    :unable_to_vote(member) =>
      named.has(member) and present.standings.get(member)?.is_able_to_vote() != true
    :voted_twice(member) => named.count_of(member) > 1
    :no_quorum | :incomplete_tally | :wrong_result(_) => false
  }
}

// How many the majority is a share of.
spec fn electorate(room: Attendance, vote: Vote) -> Int {
  tally = vote.tally
  match vote.majority.base {
    :for_and_against => tally.in_favor + tally.against
    :with_abstentions => tally.in_favor + tally.against + (tally.abstaining else 0)
    :able_to_vote => voters(room, vote.aside)
    :membership => membership(room)
  }
}

pub spec fn would_carry(in_favor: Int, room: Attendance, vote: Vote) -> Bool {
  in_favor >= 1 and reaches(in_favor, vote.majority.share, electorate(room, vote))
}

// The votes reach the majority as they're recorded, but wouldn't if everyone else had abstained.
spec fn is_incomplete(room: Attendance, vote: Vote) -> Bool {
  vote.majority.base is :with_abstentions
    and vote.tally.abstaining is none
    and is_possible(room, vote)
    and would_carry(vote.tally.in_favor, room, vote)
    and not reaches(vote.tally.in_favor, vote.majority.share, voters(room, vote.aside))
}

// The number needed is the fewest votes in favor that would carry the motion.
spec fn is_decision(decision: Decision, room: Attendance, vote: Vote) -> Bool {
  decision.whole == electorate(room, vote)
    and every in_favor: Int {
      (in_favor >= decision.needed) == would_carry(in_favor, room, vote)
    }
    and (decision.outcome is :carried) == would_carry(vote.tally.in_favor, room, vote)
}

// There was a quorum, the tally is possible and complete, and the recorded result follows from it.
pub spec fn is_sound(room: Attendance, quorum: Quorum, vote: Vote) -> Bool {
  is_quorate(room, vote.aside, quorum)
    and is_possible(room, vote)
    and not is_incomplete(room, vote)
    and (vote.recorded is :carried) == would_carry(vote.tally.in_favor, room, vote)
}

// Every part of the verdict is right, and it lists just the problems that the vote has.
pub spec fn is_verdict(verdict: Verdict, room: Attendance, quorum: Quorum, vote: Vote) -> Bool {
  tally = vote.tally
  is_turnout(verdict.turnout, room, vote.aside, quorum)
    and (verdict.decision is not none)
      == (is_possible(room, vote) and not is_incomplete(room, vote))
    and if verdict.decision is some(decision) { is_decision(decision, room, vote) } else { true }
    and verdict.problems.is_empty() == is_sound(room, quorum, vote)
    and every problem: Problem {
      verdict.problems.has(problem) == match problem {
        :no_quorum => not is_quorate(room, vote.aside, quorum)
        :too_many_votes =>
          tally.in_favor + tally.against + (tally.abstaining else 0) > voters(room, vote.aside)
        :unable_to_vote(member) => vote.named.has(member) and not can_vote(room, vote.aside, member)
        :voted_twice(member) => vote.named.count_of(member) > 1
        :incomplete_tally => is_incomplete(room, vote)
        :wrong_result(decision) => verdict.decision == decision
          and decision.outcome != vote.recorded
          and (decision.outcome is :failed or is_quorate(room, vote.aside, quorum))
      }
    }
}
