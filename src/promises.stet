// What members can rely on at any point in any minutes. These are put in terms of the lines that
// were written down, so that they don't share a mistake with the rules for following the room.
import ./agenda { has_majority, is_vote_on }
import ./attendance { Event, MemberId, Refusal, is_reason }
import ./audit { Audit, Finding, Records, is_audit, has_vote_at_meeting, motions_before, room_at }
import ./bylaws { NoticePeriod }
import ./minutes { Motion, Subject }
import ./notice { Item, ItemIndex }
import ./turnout { speaker, voters }
import ./voting { Count, Tally, Vote, is_sound, would_carry }

spec fn says(records: Records, at: Int, event: Event) -> Bool {
  records.minutes.entries.get(at)?.happening is some(:event(recorded)) and recorded == event
}

spec fn is_in_room(records: Records, now: Int, person: MemberId) -> Bool {
  any came in 0..now {
    says(records, came, :arrive(person))
      and every later in came..now { not says(records, later, :leave(person)) }
  }
}

spec fn has_given_proxy(records: Records, now: Int, giver: MemberId, holder: MemberId) -> Bool {
  any given in 0..now {
    says(records, given, :give_proxy(giver, holder))
      and every later in given..now { not ends_proxy(records, later, giver) }
  }
}

spec fn ends_proxy(records: Records, at: Int, giver: MemberId) -> Bool {
  says(records, at, :arrive(giver)) or says(records, at, :withdraw_proxy(giver))
}

// Reading back from `now`, a chain of `proxies passed` lines, which may be empty, leads from the
// holder to the giver's own `proxy` line, and nothing on the way ends that proxy.
spec fn traces_back(records: Records, now: Int, giver: MemberId, holder: MemberId) -> Bool {
  decreases now

  if now <= 0 or ends_proxy(records, now - 1, giver) { return false }
  says(records, now - 1, :give_proxy(giver, holder))
    or traces_back(records, now - 1, giver, holder)
    or (records.minutes.entries.get(now - 1)?.happening is some(:event(:pass_proxies(from, to)))
      and to == holder
      and traces_back(records, now - 1, giver, from))
}

spec fn is_confirmed(audit: Audit, records: Records, now: Int) -> Bool {
  records.minutes.entries.get(now)?.happening is some(:motion(_))
    and audit.motions.get(motions_before(records, now)) is some(checked)
    and checked.is_confirmed()
}

spec fn is_called_wrong(audit: Audit, records: Records, now: Int) -> Bool {
  any finding in audit.findings {
    finding is :bad_vote(index, :wrong_result(_)) and index == motions_before(records, now)
  }
}

// I count in person just if I have a vote, and I arrived and haven't left since.
pub proof fn counts_in_person(records: Records, now: Size, me: MemberId) {
  claim (speaker(room_at(records, now), me) == me)
    == (has_vote_at_meeting(records, me) and is_in_room(records, now, me))

  keeps_rules(records, now)
}

// Nobody votes for me unless I gave a proxy, and haven't arrived or withdrawn it since. They're the
// holder I named or, where the bylaws allow passing, it was passed to them. We both have a vote,
// and they're in the room while I'm not.
pub proof fn counts_by_proxy(records: Records, now: Size, me: MemberId, holder: MemberId) {
  require holder != me and speaker(room_at(records, now), me) == holder
  claim has_given_proxy(records, now, me, holder)
    or (records.rules.allows_passing and traces_back(records, now, me, holder))
  claim has_vote_at_meeting(records, me) and has_vote_at_meeting(records, holder)
  claim is_in_room(records, now, holder) and not is_in_room(records, now, me)

  keeps_rules(records, now)
  follows_proxies(records, now, me, holder)
  counts_in_person(records, now, me)
}

// If I'm told that I already gave my proxy to someone, then I did, and it hasn't ended.
pub proof fn names_my_own_choice(
  records: Records,
  now: Size,
  event: Event,
  me: MemberId,
  holder: MemberId,
) {
  require is_reason(:second_proxy(me, holder), room_at(records, now), event)
  claim has_given_proxy(records, now, me, holder)

  follows_first_holders(records, now, me, holder)
}

// Records that have no `proxies passed` line get no findings about one.
pub proof fn needs_no_passing(audit: Audit, records: Records, line: Int, reason: Refusal) {
  require is_audit(audit, records) and audit.findings.has(:refused(line, reason))
  require every entry in records.minutes.entries {
    entry.happening is not :event(:pass_proxies(_, _))
  }

  claim reason is not :passing_not_allowed
    | :passed_to_self(_)
    | :none_to_pass(_)
    | :excess_passed(_, _)
}

// Nobody votes for more other members than the bylaws allow.
pub proof fn keeps_to_proxy_limit(records: Records, now: Size, holder: MemberId) {
  spec room = room_at(records, now)
  claim range_list(0, room.places.size)
      .count(member => member != holder and speaker(room, member) == holder)
    <= records.rules.proxy_limit

  keeps_rules(records, now)
}

// A vote is confirmed only if it was sound, and no earlier line has a name that may have been meant
// for mine, or is at odds with where the lines before it put me.
pub proof fn confirms_only_what_is_known(
  audit: Audit,
  records: Records,
  now: Size,
  earlier: Size,
  me: MemberId,
) {
  require is_audit(audit, records) and is_confirmed(audit, records, now)
  require earlier < now and has_vote_at_meeting(records, me)
  claim records.minutes.entries[now].happening is :motion(motion)
    and is_sound(room_at(records, now), records.rules.quorum, motion.vote)
  claim records.minutes.entries[earlier].happening is not :stranger(_)
  claim if says(records, earlier, :arrive(me)) { not is_in_room(records, earlier, me) }
  claim if says(records, earlier, :leave(me)) { is_in_room(records, earlier, me) }
  claim every holder: MemberId {
    if says(records, earlier, :give_proxy(me, holder)) { not is_in_room(records, earlier, me) }
  }

  counts_in_person(records, earlier, me)
  keeps_rules(records, earlier)
}

// If I forget the `abstain` line, and the vote is still confirmed or its result called wrong, then
// no number that I could have put there changes whether it reached its majority.
pub proof fn never_guesses_abstentions(
  audit: Audit,
  records: Records,
  now: Size,
  vote: Vote,
  forgotten: Count,
) {
  spec room = room_at(records, now)
  spec tally = vote.tally

  require is_audit(audit, records)
  require records.minutes.entries.get(now)?.happening is some(:motion(motion))
    and identical(motion.vote, vote)
  require is_confirmed(audit, records, now) or is_called_wrong(audit, records, now)
  require tally.abstaining is none
  require tally.in_favor + tally.against + forgotten <= voters(room, vote.aside)

  spec mended = Vote { ..vote, tally: Tally { ..tally, abstaining: forgotten } }
  claim would_carry(tally.in_favor, room, mended) == would_carry(tally.in_favor, room, vote)
}

spec fn is_motion(records: Records, now: Int, motion: Motion) -> Bool {
  records.minutes.entries.get(now)?.happening is some(:motion(put)) and identical(put, motion)
}

// Once there's an agenda, I can stay at home and know that nothing is confirmed that wasn't down
// for a decision, unless the bylaws say that its kind needs no notice.
pub proof fn springs_no_surprise(audit: Audit, records: Records, now: Size, motion: Motion) {
  require is_audit(audit, records) and is_confirmed(audit, records, now)
  require is_motion(records, now, motion)
  require records.notice.items.size > 0 or records.rules.motion_notice.size > 0
  claim records.rules.motion_notice.get(motion.majority_name) is some(:not_needed)
    or (motion.subject is some(subject) and has_majority(records.notice, subject.item))
}

// If a motion on such an item is confirmed, I had at least the days that the bylaws give me to
// think about it, and unless it's an amendment, it was put under the majority that I was told.
pub proof fn keeps_to_what_was_announced(
  audit: Audit,
  records: Records,
  now: Size,
  motion: Motion,
  index: ItemIndex,
  item: Item,
  majority: Text,
) {
  spec days = records.minutes.date.day_number() - (item.sent else records.notice.sent).day_number()
  spec rule = records.rules.motion_notice.get(majority)

  require is_audit(audit, records) and is_confirmed(audit, records, now)
  require is_motion(records, now, motion) and motion.subject?.item == index
  require records.notice.items.get(index) == item and item.majority == majority

  claim if is_vote_on(motion, index) { motion.majority_name == majority }
  claim if rule is none { is_long_enough(days, records.notice.period) }
  claim if rule is some(:period(period)) { is_long_enough(days, period) }
}

spec fn is_long_enough(days: Int, period: NoticePeriod) -> Bool {
  days >= 0 and period.days <= if period.in_clear_days { max(days - 1, 0) } else { days }
}

// Once the vote on an item is confirmed, I can leave. No later vote or amendment on it is.
pub proof fn decides_once(
  audit: Audit,
  records: Records,
  first: Size,
  vote: Motion,
  later: Size,
  other: Motion,
  item: ItemIndex,
) {
  require is_audit(audit, records) and has_majority(records.notice, item) and first < later
  require is_motion(records, first, vote) and is_vote_on(vote, item)
  require is_motion(records, later, other) and other.subject?.item == item
  claim not (is_confirmed(audit, records, first) and is_confirmed(audit, records, later))
}

// An item that was down for a decision has a vote or a `not put` line, or else I'm told.
pub proof fn drops_no_item(audit: Audit, records: Records, item: ItemIndex) {
  require is_audit(audit, records) and has_majority(records.notice, item)
  claim audit.findings.has(:missing_item(item)) or any entry in records.minutes.entries {
    (entry.happening is :not_put(named) and named == item)
      or (entry.happening is :motion(motion)
        and motion.subject == Subject { item, is_amendment: false })
  }
}

// Records that have no lines about an agenda get no findings about one.
pub proof fn needs_no_agenda(audit: Audit, records: Records, finding: Finding) {
  require is_audit(audit, records) and audit.findings.has(finding)
  require records.notice.items.size == 0 and records.rules.motion_notice.size == 0
  claim finding is not :bad_motion(_, _) | :not_put_but_decided(_, _, _) | :missing_item(_)

  if finding is :bad_motion(index, _) {
    numbers_every_motion(records, records.minutes.entries.size, index)
  }
}

// The rest of this file is the proofs, each by induction over the entries.

proof fn keeps_rules(records: Records, now: Size) {
  spec room = room_at(records, now)
  claim room.proxy_limit == records.rules.proxy_limit
  claim room.allows_passing == records.rules.allows_passing
  claim every person: MemberId {
    (room.has_vote.get(person) == true) == has_vote_at_meeting(records, person)
  }

  if now > 0 { keeps_rules(records, now - 1) }
}

proof fn follows_proxies(records: Records, now: Size, giver: MemberId, holder: MemberId) {
  claim if room_at(records, now).places.get(giver) == :proxy(holder) {
    traces_back(records, now, giver, holder)
      and (records.rules.allows_passing or has_given_proxy(records, now, giver, holder))
  }

  if now > 0 {
    keeps_rules(records, now - 1)
    follows_proxies(records, now - 1, giver, holder)
    if records.minutes.entries.get(now - 1)?.happening is some(:event(:pass_proxies(from, _))) {
      follows_proxies(records, now - 1, giver, from)
    }
  }
}

proof fn follows_first_holders(records: Records, now: Size, giver: MemberId, holder: MemberId) {
  spec room = room_at(records, now)
  claim if room.places.get(giver) is some(:proxy(_)) and room.first_holders[giver] == holder {
    has_given_proxy(records, now, giver, holder)
  }

  if now > 0 { follows_first_holders(records, now - 1, giver, holder) }
}

proof fn numbers_every_motion(records: Records, now: Size, index: Size) {
  claim index >= motions_before(records, now) or any at in 0..now {
    records.minutes.entries.get(at)?.happening is some(:motion(_))
      and motions_before(records, at) == index
  }

  if now > 0 { numbers_every_motion(records, now - 1, index) }
}
