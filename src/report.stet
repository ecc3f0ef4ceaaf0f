// Words an audit for the secretary: how each vote stood, and then each problem with its line.
import printf
import time { Date }
import ./agenda { Objection }
import ./attendance { MemberId, Refusal }
import ./audit { Audit, CheckedMotion, Finding, Records }
import ./bylaws { NoticePeriod }
import ./notice { ItemIndex, days_given }
import ./turnout { Standing }
import ./voting { Decision, Problem }

pub data FileNames { notice: Text, minutes: Text }

pub fn write(records: Records, audit: Audit, files: FileNames) -> Text {
  // Names and titles come from files, and mustn't be able to redraw the terminal.
  describe_audit(records, audit, files)
    .map(line => printf.replace_control_chars(line) + "\n")
    .join("")
}

fn describe_audit(records: Records, audit: Audit, files: FileNames) -> List<Text> {
  // Each motion's lines come under its own heading.
  claim every index, checked in audit.motions {
    any at, line in result {
      line == "Motion {index + 1}: {checked.motion.title}"
        and every below, each in describe_motion(records, checked) {
          result.get(at + 1 + below) == each
        }
    }
  }

  // The report ends with a line for each finding.
  spec first = result.size - audit.findings.size
  claim every index, finding in audit.findings {
    result.get(first + index) == describe_finding(records, audit, files, finding)
  }

  claim result.get(first - 1) is some(heading)
    and (heading == "No problems found.") == audit.findings.is_empty()

  members = audit.voting_members.with_noun("voting member", "voting members")
  var output: List<Text> = [
    "Meeting of {records.minutes.date} ({records.notice.kind}), with {members} on the roll",
    "Notice: {notice_summary(records)}",
  ]

  // Keeping where each heading went saves the prover a long search.
  spec var headings: List<Int> = []
  for index, checked in audit.motions {
    invariant headings.size == index and every done, at in headings {
      output.get(at) == "Motion {done + 1}: {audit.motions[done].motion.title}"
        and every below, each in describe_motion(records, audit.motions[done]) {
          output.get(at + 1 + below) == each
        }
    }

    spec headings = headings + [output.size + 1]
    output.append(["", "Motion {index + 1}: {checked.motion.title}"])
    output.append(describe_motion(records, checked))
  }

  count = audit.findings.size
  output.push("")
  output.push(
    if count == 0 { "No problems found." } else { "{count.with_noun("problem", "problems")}:" }
  )
  for finding in audit.findings {
    output.push(describe_finding(records, audit, files, finding))
  }

  output
}

fn notice_summary(records: Records) -> Text {
  timing_summary(records.notice.sent, records.minutes.date, records.notice.period)
}

fn timing_summary(sent: Date, held: Date, period: NoticePeriod) -> Text {
  unit = if period.in_clear_days { "clear day" } else { "day" }
  given = days_given(sent, held, period) else return "sent after the meeting"
  "{given.with_noun(unit, "{unit}s")} given, {period.days} needed"
}

table Group | heading: Str {
  in_person | "In person"
  by_proxy  | "By proxy"
  aside     | "Standing aside"
  absent    | "Absent"
}

fn describe_motion(records: Records, checked: CheckedMotion) -> List<Text> {
  // Any objection, problem or doubt at all keeps a vote from being confirmed.
  spec is_clear =
    checked.objections.is_empty() and checked.verdict.problems.is_empty() and checked.doubt is none
  claim result.last() is some(last)
    and last.ends_with(", confirmed") == is_clear
    and last.ends_with(", NOT confirmed") != is_clear

  spec counted = checked.verdict.turnout.toward_quorum
  spec needed = checked.verdict.turnout.needed_for_quorum
  claim result.has(row("Quorum", "{counted} counted, {needed} needed"))
  claim if checked.verdict.decision is some(decision) {
    any line in result {
      line.starts_with("  Majority:       {decision.needed} of {decision.whole} needed ")
    }
  }

  turnout = checked.verdict.turnout
  vote = checked.motion.vote
  var groups = List.filled(Group.all.size, List<Text>()), rows = List<Text>()
  if checked.motion.subject is some(subject) {
    item = records.notice.items[subject.item]
    verb = if subject.is_amendment { "amends " } else { "" }
    rows.push(row("Agenda", "{verb}item {item.id}, {item.title}"))
  }

  for member, standing in turnout.standings {
    (group, label) = describe_standing(records, member, standing) else continue
    groups[Int(group)].push(label)
  }

  for group in Group.all {
    labels = groups[Int(group)]
    if not labels.is_empty() { rows.push(row(group.heading, labels.join(", "))) }
  }

  rows.push(row("Quorum", quorum_summary(checked)))
  abstaining = vote.tally.abstaining else 0
  tally = "{vote.tally.in_favor} for, {vote.tally.against} against, {abstaining} abstaining"
  rows.push(row("Votes", "{tally}, of {turnout.able_to_vote} who could vote"))
  if checked.verdict.decision is some(decision) {
    rows.push(row("Majority", majority_summary(checked, decision)))
  }

  if checked.doubt is some(line) {
    rows.push(row("In doubt", "who could vote, until line {line} is put right"))
  }

  remark = if checked.is_confirmed() { "confirmed" } else { "NOT confirmed" }
  rows.push(row("Result", "recorded as {vote.recorded.name}, {remark}"))
  rows
}

fn row(heading: Str, text: Str) -> Text { "  {"{heading}:".pad_end(16)}{text}" }

// Returns none for someone who has no vote.
fn describe_standing(records: Records, member: MemberId, standing: Standing) -> (Group, Text)? {
  names = records.minutes.names
  name = names[member]
  match standing {
    :no_vote => none
    :absent => (:absent, name)
    :holder_absent(holder) => (:absent, "{name} (holder {names[holder]} is away)")
    :in_person => (:in_person, name)
    :by_proxy(holder) => (:by_proxy, "{name} (held by {names[holder]})")
    :aside => (:aside, name)
    :aside_by_proxy(holder) => (:aside, "{name} (held by {names[holder]})")
  }
}

fn quorum_summary(checked: CheckedMotion) -> Text {
  turnout = checked.verdict.turnout
  "{turnout.toward_quorum} counted, {turnout.needed_for_quorum} needed"
}

fn majority_summary(checked: CheckedMotion, decision: Decision) -> Text {
  majority = checked.motion.vote.majority
  "{decision.needed} of {decision.whole} needed ({majority.share} of {majority.base.words})"
}

fn describe_finding(records: Records, audit: Audit, files: FileNames, finding: Finding) -> Text {
  notice = records.notice
  match finding {
    :short_notice => "{files.notice}:{notice.sent_line}: short notice: {notice_summary(records)}"
    :other_date_announced => {
      dates = "announced for {notice.meeting_date}, but held on {records.minutes.date}"
      "{files.notice}:{notice.meeting_date_line}: wrong date: {dates}"
    }
    :stranger(line, person) =>
      "{files.minutes}:{line}: unknown name: {records.minutes.names[person]} isn't on the roll"
    :refused(line, refusal) => "{files.minutes}:{line}: {describe_refusal(records, refusal)}"
    :not_put_but_decided(line, item, earlier) =>
      "{files.minutes}:{line}: {describe_decided(records, item, earlier)}"
    :bad_motion(index, objection) => {
      checked = audit.motions[index]
      words = describe_objection(records, checked, objection)
      "{files.minutes}:{checked.line}: motion {index + 1}: {words}"
    }
    :bad_vote(index, problem) => {
      checked = audit.motions[index]
      words = describe_problem(records, checked, problem)
      "{files.minutes}:{checked.line}: motion {index + 1}: {words}"
    }
    :missing_item(index) => {
      item = notice.items[index]
      words = "item {item.id} has no vote, and isn't recorded as not put"
      "{files.notice}:{item.line}: missing item: {words}"
    }
  }
}

fn describe_refusal(records: Records, refusal: Refusal) -> Text {
  names = records.minutes.names
  match refusal {
    :already_present(member) => "attendance: {names[member]} is already in the room"
    :not_present(member) => "attendance: {names[member]} leaves, but isn't in the room"
    :has_no_vote(member) => "invalid proxy: {names[member]} has no vote at this meeting"
    :own_proxy(member) => "invalid proxy: {names[member]} can't hold their own"
    :giver_is_present(giver) =>
      "invalid proxy: {names[giver]} is in the room (if they left, record that first)"
    :second_proxy(giver, holder) =>
      "invalid proxy: {names[giver]} already gave one to {names[holder]}, which stands"
    :excess_proxy(giver, holder) => {
      limit = records.rules.proxy_limit
      "excess proxy: {names[holder]} may hold {limit}, so {names[giver]}'s isn't counted"
    }
    :no_proxy(giver) => "invalid proxy: {names[giver]} has none to withdraw"
    :passing_not_allowed => "invalid proxy: the bylaws don't let proxies be passed on"
    :passed_to_self(holder) => "invalid proxy: {names[holder]} can't pass proxies to themselves"
    :none_to_pass(member) => "invalid proxy: {names[member]} holds none to pass on"
    :excess_passed(from, to) => {
      limit = records.rules.proxy_limit
      "excess proxy: {names[to]} may hold {limit}, so none are passed on from {names[from]}"
    }
  }
}

fn describe_objection(records: Records, checked: CheckedMotion, objection: Objection) -> Text {
  items = records.notice.items
  match objection {
    :no_item => "not announced: it has no item on the agenda"
    :for_discussion(item) => "not announced: item {items[item].id} is for discussion only"
    :late(item, needed) => {
      timing = timing_summary(records.notice.sent_on(items[item]), records.minutes.date, needed)
      "late item: item {items[item].id}: {timing}"
    }
    :wrong_majority(item, announced_as) => {
      names = "announced as {announced_as}, but put as {checked.motion.majority_name}"
      "wrong majority: item {items[item].id} was {names}"
    }
    :already_decided(item, earlier) => describe_decided(records, item, earlier)
  }
}

fn describe_decided(records: Records, item: ItemIndex, motion_index: Size) -> Text {
  "already decided: item {records.notice.items[item].id}, by motion {motion_index + 1}"
}

fn describe_problem(records: Records, checked: CheckedMotion, problem: Problem) -> Text {
  names = records.minutes.names
  vote = checked.motion.vote
  able = checked.verdict.turnout.able_to_vote
  match problem {
    :no_quorum => "no quorum: {quorum_summary(checked)}"
    :too_many_votes => "impossible tally: {vote.tally.total()} recorded, but {able} could vote"
    :unable_to_vote(member) => {
      reason = why_unable(checked.verdict.turnout.standings[member])
      "impossible tally: {names[member]} couldn't vote ({reason})"
    }
    :voted_twice(member) => "impossible tally: {names[member]} is counted more than once"
    :incomplete_tally => {
      counts = "{vote.tally.total()} recorded of {able} who could vote"
      "incomplete tally: {counts}, and the result depends on how many abstained"
    }
    :wrong_result(decision) => {
      reason = "{vote.tally.in_favor} for and {decision.needed} needed"
      "wrong result: recorded as {vote.recorded.name}, but it {decision.outcome.name} with {reason}"
    }
  }
}

fn why_unable(standing: Standing) -> Str {
  match standing {
    :no_vote => "not a voting member"
    :absent => "absent"
    :holder_absent(_) => "their proxy's holder was away"
    :aside => "standing aside"
    :aside_by_proxy(_) => "they or their proxy's holder stood aside"
    :in_person | :by_proxy(_) => panic("only a member who couldn't vote is reported as unable to")
  }
}
