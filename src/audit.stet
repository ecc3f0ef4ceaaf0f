// Goes through a meeting in order, and collects what's wrong with its records.
import ./agenda {
  Decided, Objection, are_objections, has_majority, is_missing, is_proper, is_vote_on,
}
import ./attendance {
  Attendance, MemberId, Refusal, empty_room, is_contradiction, is_possible, is_reason,
}
import ./bylaws { Bylaws }
import ./minutes { Minutes, Motion }
import ./notice { ItemIndex, Notice }
import ./roll { Roll, is_voter }
import ./turnout { is_quorate }
import ./voting { Problem, Verdict, is_sound, is_verdict }

pub data Records { rules: Bylaws, roll: Roll, notice: Notice, minutes: Minutes }

pub data CheckedMotion {
  line: Int,
  motion: Motion,
  objections: List<Objection>,
  verdict: Verdict,
  doubt: Int?,  // the first line before the vote that leaves it unclear who could vote
}

pub fn CheckedMotion.is_confirmed(self) -> Bool {
  @objections.is_empty() and @verdict.problems.is_empty() and @doubt is none
}

// A line is in the minutes.
pub type Finding =
  | short_notice
  | other_date_announced
  | stranger(line: Int, MemberId)
  | refused(line: Int, Refusal)
  | not_put_but_decided(line: Int, ItemIndex, motion_index: Size)
  | bad_motion(motion_index: Size, Objection)
  | bad_vote(motion_index: Size, Problem)
  | missing_item(ItemIndex)

pub data Audit { voting_members: Size, motions: List<CheckedMotion>, findings: List<Finding> }

pub fn check(records: Records) -> Audit {
  claim is_audit(result, records)

  // Nothing passes that has a mistake, and nothing fails that has none.
  claim result.findings.is_empty() == is_in_order(records)

  var audit = follow_meeting(records)
  missing = agenda.missing_items(records.notice, records.minutes.entries)
  audit.findings.append(missing.map(item => Finding.missing_item(item)))
  audit
}

// Finds every mistake but the items that never came up.
fn follow_meeting(records: Records) -> Audit {
  claim follows_meeting(result, records)
  claim result.findings.is_empty() == is_in_order_before(records, records.minutes.entries.size)

  held = records.minutes.date
  var findings = List<Finding>(), motions = List<CheckedMotion>()
  if records.notice.is_short(held) { findings.push(:short_notice) }
  if records.notice.meeting_date != held { findings.push(:other_date_announced) }

  var has_vote = records.roll.members.map(member => member.has_vote_on(held))
  has_vote.grow_to(records.minutes.names.size, false)  // Strangers have none.
  prove has_vote.count(each => each) == records.roll.members.count(member => is_voter(member, held))
  var room = Attendance(has_vote, records.rules.proxy_limit, records.rules.allows_passing)
  var doubt: Int? = none, decided: Decided = Map()

  for at, entry in records.minutes.entries {
    // The claims hold of the minutes so far.
    invariant room == room_at(records, at)
    invariant doubt == first_doubt(records, at)
    invariant every item: ItemIndex { decided.get(item) == decider(records, at, item) }
    invariant are_judged(motions, records, at)
    invariant has_mistakes(findings, records, at)
    invariant has_problems(findings, motions)
    invariant every finding in findings { is_true(finding, motions, records) }
    invariant findings.is_empty() == is_in_order_before(records, at)

    match entry.happening {
      :stranger(person) => {
        doubt = doubt else entry.line  // It may be a member's name, misspelled.
        findings.push(:stranger(entry.line, person))
      }
      :event(event) => {
        if room.contradicts(event) { doubt = doubt else entry.line }
        if room.record(event) is some(refusal) { findings.push(:refused(entry.line, refusal)) }
      }
      :not_put(item) => if decided.get(item) is some(earlier) {
        findings.push(:not_put_but_decided(entry.line, item, earlier))
      }
      :motion(motion) => {
        objections = agenda.objections(motion, records.rules, records.notice, held, decided)
        verdict = voting.judge(room, records.rules.quorum, motion.vote)
        findings.append(motion_findings(motions.size, objections, verdict.problems))
        if verdict.turnout.has_quorum()
            and agenda.item_at_stake(motion, records.notice) is some(item)
            and not decided.has(item) {
          decided[item] = motions.size
        }

        motions.push(CheckedMotion { line: entry.line, motion, objections, verdict, doubt })
      }
    }
  }

  Audit { voting_members: has_vote.count(each => each), motions, findings }
}

fn motion_findings(index: Size, objections: [Objection], problems: [Problem]) -> List<Finding> {
  claim result.size == objections.size + problems.size
  claim every finding: Finding {
    result.has(finding) == match finding {
      :bad_motion(at, objection) => at == index and objections.has(objection)
      :bad_vote(at, problem) => at == index and problems.has(problem)
      else => false
    }
  }

  objections.map(each => Finding.bad_motion(index, each))
    + problems.map(each => Finding.bad_vote(index, each))
}

// The rest of this file states the rules for the claims.

// The room as the entries before `at` left it. It starts empty, with the roll's voters on the day
// of the meeting, and the bylaws' rules on proxies.
pub spec fn room_at(records: Records, at: Int) -> Attendance {
  decreases at

  if at <= 0 {
    people = range_list(0, max(records.roll.members.size, records.minutes.names.size))
    has_vote = people.map(person => has_vote_at_meeting(records, person))
    return empty_room(has_vote, records.rules.proxy_limit, records.rules.allows_passing)
  }

  room = room_at(records, at - 1)
  if records.minutes.entries.get(at - 1)?.happening is some(:event(event)) {
    room.after(event)
  } else {
    room
  }
}

pub spec fn has_vote_at_meeting(records: Records, person: Int) -> Bool {
  records.roll.members.get(person) is some(member) and is_voter(member, records.minutes.date)
}

spec fn casts_doubt(records: Records, at: Int) -> Bool {
  match records.minutes.entries.get(at)?.happening {
    some(:stranger(_)) => true
    some(:event(event)) => is_contradiction(room_at(records, at), event)
    else => false
  }
}

// The line of the first entry before `end` that casts doubt on who could vote.
spec fn first_doubt(records: Records, end: Int) -> Int? {
  claim (result is none) == every at in 0..end { not casts_doubt(records, at) }
  decreases end

  if end <= 0 { return none }
  if first_doubt(records, end - 1) is some(line) { return line }
  if casts_doubt(records, end - 1) { records.minutes.entries.get(end - 1)?.line } else { none }
}

pub spec fn motions_before(records: Records, at: Int) -> Int {
  range_list(0, at).count(each => records.minutes.entries.get(each)?.happening is some(:motion(_)))
}

pub spec fn can_decide(records: Records, at: Int, item: Int) -> Bool {
  records.minutes.entries.get(at)?.happening is some(:motion(motion))
    and is_vote_on(motion, item)
    and has_majority(records.notice, item)
    and is_quorate(room_at(records, at), motion.vote.aside, records.rules.quorum)
}

// The index of the first motion before `end` that can decide the item.
pub spec fn decider(records: Records, end: Int, item: Int) -> Int? {
  claim (result is none) == every at in 0..end { not can_decide(records, at, item) }
  decreases end

  if end <= 0 { return none }
  if decider(records, end - 1, item) is some(index) { return index }
  if can_decide(records, end - 1, item) { motions_before(records, end - 1) } else { none }
}

spec fn earlier_decision(records: Records, at: Int, motion: Motion) -> Int? {
  if motion.subject is some(subject) { decider(records, at, subject.item) } else { none }
}

// These are the motions before `end`, in order, each judged by the room and the agenda of that
// moment.
spec fn are_judged(motions: [CheckedMotion], records: Records, end: Int) -> Bool {
  motions.size == motions_before(records, end) and every at, entry in records.minutes.entries {
    if at < end and entry.happening is :motion(motion) {
      motions.get(motions_before(records, at)) is some(checked)
        and checked.line == entry.line
        and identical(checked.motion, motion)
        and checked.doubt == first_doubt(records, at)
        and are_objections(
          checked.objections,
          motion,
          records.rules,
          records.notice,
          records.minutes.date,
          earlier_decision(records, at, motion),
        )
        and is_verdict(checked.verdict, room_at(records, at), records.rules.quorum, motion.vote)
    }
  }
}

spec fn is_true(finding: Finding, motions: [CheckedMotion], records: Records) -> Bool {
  match finding {
    :short_notice => records.notice.is_short(records.minutes.date)
    :other_date_announced => records.notice.meeting_date != records.minutes.date
    :stranger(line, person) => any entry in records.minutes.entries {
      entry.line == line and entry.happening is :stranger(named) and named == person
    }
    :refused(line, reason) => any at, entry in records.minutes.entries {
      entry.line == line
        and entry.happening is :event(event)
        and not is_possible(room_at(records, at), event)
        and is_reason(reason, room_at(records, at), event)
    }
    :not_put_but_decided(line, item, index) => any at, entry in records.minutes.entries {
      entry.line == line
        and entry.happening is :not_put(named)
        and named == item
        and decider(records, at, item) == index
    }
    :bad_motion(index, objection) =>
      motions.get(index) is some(checked) and checked.objections.has(objection)
    :bad_vote(index, problem) =>
      motions.get(index) is some(checked) and checked.verdict.problems.has(problem)
    :missing_item(item) => is_missing(item, records.notice, records.minutes.entries)
  }
}

// The findings have every mistake in the notice, and in the lines between motions before `end`.
spec fn has_mistakes(findings: [Finding], records: Records, end: Int) -> Bool {
  findings.has(:short_notice) == records.notice.is_short(records.minutes.date)
    and findings.has(:other_date_announced) == (records.notice.meeting_date != records.minutes.date)
    and every at, entry in records.minutes.entries {
      at >= end or match entry.happening {
        :stranger(person) => findings.has(:stranger(entry.line, person))
        :event(event) => is_possible(room_at(records, at), event) or any finding in findings {
          finding is :refused(line, reason)
            and line == entry.line
            and is_reason(reason, room_at(records, at), event)
        }
        :not_put(item) => decider(records, at, item) is none or any finding in findings {
          finding is :not_put_but_decided(line, named, index)
            and line == entry.line
            and named == item
            and decider(records, at, item) == index
        }
        :motion(_) => true
      }
    }
}

spec fn has_problems(findings: [Finding], motions: [CheckedMotion]) -> Bool {
  every index, checked in motions {
    every problem in checked.verdict.problems { findings.has(:bad_vote(index, problem)) }
      and every objection in checked.objections { findings.has(:bad_motion(index, objection)) }
  }
}

spec fn follows_meeting(audit: Audit, records: Records) -> Bool {
  end = records.minutes.entries.size
  audit.voting_members
      == records.roll.members.count(member => is_voter(member, records.minutes.date))
    and are_judged(audit.motions, records, end)
    and has_mistakes(audit.findings, records, end)
    and has_problems(audit.findings, audit.motions)
    and every finding in audit.findings { is_true(finding, audit.motions, records) }
}

// Every part of the audit is right, and its findings are just the mistakes that there are.
pub spec fn is_audit(audit: Audit, records: Records) -> Bool {
  follows_meeting(audit, records) and every item: ItemIndex {
    audit.findings.has(:missing_item(item))
      == is_missing(item, records.notice, records.minutes.entries)
  }
}

spec fn is_in_order_before(records: Records, end: Int) -> Bool {
  not records.notice.is_short(records.minutes.date)
    and records.notice.meeting_date == records.minutes.date
    and every at, entry in records.minutes.entries {
      at >= end or match entry.happening {
        :stranger(_) => false
        :not_put(item) => decider(records, at, item) is none
        :event(event) => is_possible(room_at(records, at), event)
        :motion(motion) => is_sound(room_at(records, at), records.rules.quorum, motion.vote)
          and is_proper(
            motion,
            records.rules,
            records.notice,
            records.minutes.date,
            earlier_decision(records, at, motion),
          )
      }
    }
}

pub spec fn is_in_order(records: Records) -> Bool {
  is_in_order_before(records, records.minutes.entries.size) and every item: ItemIndex {
    not is_missing(item, records.notice, records.minutes.entries)
  }
}
