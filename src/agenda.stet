// Judges the minutes against the agenda that the members were sent.
import time { Date }
import ./bylaws { Bylaws, NoticePeriod }
import ./minutes { Entry, Motion }
import ./notice { Item, ItemIndex, Notice, is_in_time, is_late }

// Why a motion shouldn't have been put as it was, however the votes went.
pub type Objection =
  | no_item
  | for_discussion(ItemIndex)
  | late(ItemIndex, needed: NoticePeriod)
  | wrong_majority(ItemIndex, announced_as: Text)
  | already_decided(ItemIndex, motion_index: Size)

// The index of the motion that decided each item, for those that are decided so far.
pub type Decided = Map<ItemIndex, Size>

pub fn objections(
  motion: Motion,
  rules: Bylaws,
  notice: Notice,
  held: Date,
  decided: Decided,
) -> List<Objection> {
  spec earlier = if motion.subject is some(about) { decided.get(about.item) } else { none }
  claim are_objections(result, motion, rules, notice, held, earlier)

  is_checked = not notice.items.is_empty() or not rules.motion_notice.is_empty()
  is_excused = rules.motion_notice.get(motion.majority_name) is some(:not_needed)
  subject = motion.subject else return if is_checked and not is_excused { [:no_item] } else { [] }
  item = notice.items[subject.item]
  majority = item.majority else return if is_excused { [] } else { [:for_discussion(subject.item)] }

  var found = List<Objection>()
  if period_for(majority, rules, notice) is some(period)
      and is_late(notice.sent_on(item), held, period) {
    found.push(:late(subject.item, period))
  }

  if not subject.is_amendment and motion.majority_name != majority {
    found.push(:wrong_majority(subject.item, majority))
  }

  if decided.get(subject.item) is some(index) { found.push(:already_decided(subject.item, index)) }

  found
}

// Returns the item that a motion can decide, if it has a quorum and is the first to.
pub fn item_at_stake(motion: Motion, notice: Notice) -> ItemIndex? {
  claim every item: ItemIndex {
    (result == item) == (is_vote_on(motion, item) and has_majority(notice, item))
  }

  subject = try motion.subject
  if subject.is_amendment or notice.items[subject.item].majority is none { return none }
  subject.item
}

// Returns the items that have a majority, and neither a vote nor a `not put` line.
pub fn missing_items(notice: Notice, entries: [Entry]) -> List<ItemIndex> {
  claim every item: ItemIndex { result.has(item) == is_missing(item, notice, entries) }

  var named = Set<ItemIndex>(), missing = List<ItemIndex>()
  for at, entry in entries {
    invariant every item: ItemIndex {
      if has_majority(notice, item) {
        named.has(item) == any earlier in 0..at { accounts_for(entries[earlier], item) }
      }
    }

    match entry.happening {
      :not_put(item) => named.add(item)
      :motion(motion) => if item_at_stake(motion, notice) is some(item) { named.add(item) }
      :event(_) | :stranger(_) => {}
    }
  }

  for index, item in notice.items {
    invariant every each: ItemIndex {
      missing.has(each) == (each < index and is_missing(each, notice, entries))
    }

    if item.majority is not none and not named.has(index) { missing.push(index) }
  }

  missing
}

// Returns none if an item with this majority needs no notice.
fn period_for(majority: Str, rules: Bylaws, notice: Notice) -> NoticePeriod? {
  match rules.motion_notice.get(majority) {
    some(:not_needed) => none
    some(:period(period)) => period
    none => notice.period
  }
}

// The rest of this file states the rules for the claims. In them, `earlier` is the index of the
// motion that has already decided this motion's item, if any has.

pub spec fn has_majority(notice: Notice, item: Int) -> Bool {
  notice.items.get(item) is some(listed) and listed.majority is not none
}

pub spec fn is_vote_on(motion: Motion, item: Int) -> Bool {
  motion.subject is some(subject) and subject.item == item and not subject.is_amendment
}

spec fn accounts_for(entry: Entry, item: Int) -> Bool {
  match entry.happening {
    :not_put(named) => named == item
    :motion(motion) => is_vote_on(motion, item)
    :event(_) | :stranger(_) => false
  }
}

pub spec fn is_missing(item: Int, notice: Notice, entries: [Entry]) -> Bool {
  has_majority(notice, item) and every entry in entries { not accounts_for(entry, item) }
}

spec fn needs_announcing(motion: Motion, rules: Bylaws, notice: Notice) -> Bool {
  (notice.items.size > 0 or rules.motion_notice.size > 0)
    and rules.motion_notice.get(motion.majority_name) is not some(:not_needed)
}

spec fn is_due(period: NoticePeriod, majority: Text, rules: Bylaws, notice: Notice) -> Bool {
  rules.motion_notice.get(majority) == :period(period)
    or (not rules.motion_notice.has(majority) and period == notice.period)
}

spec fn is_timely(item: Item, period: NoticePeriod, notice: Notice, held: Date) -> Bool {
  is_in_time((item.sent else notice.sent).day_number(), held.day_number(), period)
}

spec fn applies(
  objection: Objection,
  motion: Motion,
  rules: Bylaws,
  notice: Notice,
  held: Date,
  earlier: Int?,
) -> Bool {
  subject =
    motion.subject else return objection is :no_item and needs_announcing(motion, rules, notice)
  item = notice.items.get(subject.item) else return false
  match objection {
    :no_item => false
    :for_discussion(index) =>
      index == subject.item and item.majority is none and needs_announcing(motion, rules, notice)
    :late(index, period) => index == subject.item
      and item.majority is some(majority)
      and is_due(period, majority, rules, notice)
      and not is_timely(item, period, notice, held)
    :wrong_majority(index, announced_as) => is_vote_on(motion, index)
      and item.majority == announced_as
      and motion.majority_name != announced_as
    :already_decided(index, motion_index) =>
      index == subject.item and item.majority is not none and earlier == motion_index
  }
}

// The motion needed no announcing, or else it's on an undecided item that was announced in time,
// and is an amendment or has that item's majority.
pub spec fn is_proper(
  motion: Motion,
  rules: Bylaws,
  notice: Notice,
  held: Date,
  earlier: Int?,
) -> Bool {
  if motion.subject is some(subject)
      and notice.items.get(subject.item) is some(item)
      and item.majority is some(majority) {
    earlier is none
      and (subject.is_amendment or motion.majority_name == majority)
      and match rules.motion_notice.get(majority) {
        some(:not_needed) => true
        some(:period(period)) => is_timely(item, period, notice, held)
        none => is_timely(item, notice.period, notice, held)
      }
  } else {
    not needs_announcing(motion, rules, notice)
  }
}

// These are just the objections that there are to the motion.
pub spec fn are_objections(
  found: [Objection],
  motion: Motion,
  rules: Bylaws,
  notice: Notice,
  held: Date,
  earlier: Int?,
) -> Bool {
  found.is_empty() == is_proper(motion, rules, notice, held, earlier)
    and every objection: Objection {
      found.has(objection) == applies(objection, motion, rules, notice, held, earlier)
    }
}
