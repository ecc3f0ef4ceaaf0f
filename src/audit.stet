// Goes through a meeting in order, and collects what's wrong with its records.
import ./attendance { Attendance, MemberId, Refusal, empty_room }
import ./bylaws { Bylaws }
import ./minutes { Minutes, Motion }
import ./notice { Notice }
import ./roll { Roll, is_voter }
import ./voting { Problem, Verdict, is_verdict }

pub data Records { rules: Bylaws, roll: Roll, notice: Notice, minutes: Minutes }

pub data CheckedMotion { line: Int, motion: Motion, verdict: Verdict }

// A line is in the minutes.
pub type Finding =
  | short_notice
  | other_date_announced
  | stranger(line: Int, MemberId)
  | refused(line: Int, Refusal)
  | bad_vote(motion_index: Size, Problem)

pub data Audit { voting_members: Size, motions: List<CheckedMotion>, findings: List<Finding> }

pub fn check(records: Records) -> Audit {
  claim result.findings.has(:short_notice) == records.notice.is_short(records.minutes.date)
  claim result.voting_members
    == records.roll.members.count(member => is_voter(member, records.minutes.date))
  claim are_judged(result.motions, records, records.minutes.entries.size)

  held = records.minutes.date
  var findings = List<Finding>(), motions = List<CheckedMotion>()
  if records.notice.is_short(held) { findings.push(:short_notice) }
  if records.notice.announced != held { findings.push(:other_date_announced) }

  var has_vote = records.roll.members.map(member => member.has_vote_on(held))
  has_vote.grow_to(records.minutes.names.size, false)  // Strangers have none.
  var room = Attendance(has_vote, records.rules.proxy_limit)

  for at, entry in records.minutes.entries {
    invariant room == room_at(records, at)
    invariant are_judged(motions, records, at)

    match entry.happening {
      :stranger(person) => findings.push(:stranger(entry.line, person))
      :event(event) => if room.record(event) is some(refusal) {
        findings.push(:refused(entry.line, refusal))
      }
      :motion(motion) => {
        verdict = voting.judge(room, records.rules.quorum, motion.vote)
        for problem in verdict.problems { findings.push(:bad_vote(motions.size, problem)) }
        motions.push(CheckedMotion { line: entry.line, motion, verdict })
      }
    }
  }

  Audit { voting_members: has_vote.count(each => each), motions, findings }
}

// The rest of this file states the rules for the claims.

// The room as the entries before `at` left it. It starts empty, with the roll's voters on the day
// of the meeting, and the bylaws' limit on proxies.
pub spec fn room_at(records: Records, at: Int) -> Attendance {
  decreases at

  if at <= 0 {
    people = range_list(0, max(records.roll.members.size, records.minutes.names.size))
    return empty_room(people.map(person => is_on_roll(records, person)), records.rules.proxy_limit)
  }

  room = room_at(records, at - 1)
  if records.minutes.entries.get(at - 1)?.happening is some(:event(event)) {
    room.after(event)
  } else {
    room
  }
}

spec fn is_on_roll(records: Records, person: Int) -> Bool {
  records.roll.members.get(person) is some(member) and is_voter(member, records.minutes.date)
}

spec fn motions_before(records: Records, at: Int) -> Int {
  range_list(0, at).count(each => records.minutes.entries.get(each)?.happening is some(:motion(_)))
}

// These are the motions before `end`, in order, each with its verdict in the room of that moment.
spec fn are_judged(motions: [CheckedMotion], records: Records, end: Int) -> Bool {
  motions.size == motions_before(records, end) and every at, entry in records.minutes.entries {
    if at < end and entry.happening is :motion(motion) {
      motions.get(motions_before(records, at)) is some(checked)
        and checked.line == entry.line
        and identical(checked.motion, motion)
        and is_verdict(checked.verdict, room_at(records, at), records.rules.quorum, motion.vote)
    }
  }
}
