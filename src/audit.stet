// Goes through a meeting in order, and collects what's wrong with its records.
import ./attendance { Attendance, MemberId, Refusal }
import ./bylaws { Bylaws }
import ./minutes { Minutes, Motion }
import ./notice { Notice }
import ./roll { Roll }
import ./voting { Problem, Verdict }

pub data Records { rules: Bylaws, roll: Roll, notice: Notice, minutes: Minutes }

pub data CheckedMotion { line: Int, motion: Motion, verdict: Verdict }

// A line is in the minutes.
pub type Finding =
  | short_notice
  | other_date_announced
  | stranger(line: Int, MemberId)
  | refused(line: Int, Refusal)
  | bad_vote(motion_index: Size, Problem)

pub data Audit { voting_members: Size, motions: List<CheckedMotion>, findings: List<Finding> }

pub fn check(records: Records) -> Audit {
  claim result.findings.has(:short_notice) == records.notice.is_short(records.minutes.date)

  held = records.minutes.date
  var findings = List<Finding>(), motions = List<CheckedMotion>()
  if records.notice.is_short(held) { findings.push(:short_notice) }
  if records.notice.announced != held { findings.push(:other_date_announced) }

  var has_vote = records.roll.members.map(member => member.has_vote_on(held))
  has_vote.grow_to(records.minutes.names.size, false)  // Strangers have none.
  var room = Attendance(has_vote, records.rules.proxy_limit)

  for entry in records.minutes.entries {
    match entry.happening {
      :stranger(person) => findings.push(:stranger(entry.line, person))
      :event(event) => if room.record(event) is some(refusal) {
        findings.push(:refused(entry.line, refusal))
      }
      :motion(motion) => {
        verdict = voting.judge(room, records.rules.quorum, motion.vote)
        for problem in verdict.problems { findings.push(:bad_vote(motions.size, problem)) }
        motions.push(CheckedMotion { line: entry.line, motion, verdict })
      }
    }
  }

  Audit { voting_members: has_vote.count(each => each), motions, findings }
}
