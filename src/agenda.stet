// Judges the minutes against the agenda that the members were sent.
import time { Date }
import ./bylaws { Bylaws, NoticePeriod }
import ./minutes { Entry, Motion }
import ./notice { ItemIndex, Notice }

// Why a motion shouldn't have been put as it was, however the votes went.
pub type Objection =
  | no_item
  | for_discussion(ItemIndex)
  | late(ItemIndex, needed: NoticePeriod)
  | wrong_majority(ItemIndex, announced_as: Text)
  | already_decided(ItemIndex, motion_index: Size)

// The index of the motion that decided each item, for those that are decided so far.
pub type Decided = Map<ItemIndex, Size>

pub fn objections(
  motion: Motion,
  rules: Bylaws,
  announcement: Notice,
  held: Date,
  decided: Decided,
) -> List<Objection> {
  is_checked = not announcement.items.is_empty() or not rules.motion_notice.is_empty()
  is_excused = rules.motion_notice.get(motion.majority_name) is some(:not_needed)
  subject = motion.subject else return if is_checked and not is_excused { [:no_item] } else { [] }
  item = announcement.items[subject.item]
  majority = item.majority else return if is_excused { [] } else { [:for_discussion(subject.item)] }

  var found = List<Objection>()
  if period_for(majority, rules, announcement) is some(period)
      and notice.is_late(announcement.sent_on(item), held, period) {
    found.push(:late(subject.item, period))
  }

  if not subject.is_amendment and motion.majority_name != majority {
    found.push(:wrong_majority(subject.item, majority))
  }

  if decided.get(subject.item) is some(earlier) {
    found.push(:already_decided(subject.item, earlier))
  }

  found
}

// Returns the item that a motion can decide, if it has a quorum and is the first to.
pub fn item_at_stake(motion: Motion, announcement: Notice) -> ItemIndex? {
  subject = try motion.subject
  if subject.is_amendment or announcement.items[subject.item].majority is none { return none }
  subject.item
}

// Returns the items that have a majority, and neither a vote nor a `not put` line.
pub fn missing_items(announcement: Notice, entries: [Entry]) -> List<ItemIndex> {
  var named = Set<ItemIndex>(), missing = List<ItemIndex>()
  for entry in entries {
    match entry.happening {
      :not_put(item) => named.add(item)
      :motion(motion) => if item_at_stake(motion, announcement) is some(item) { named.add(item) }
      :event(_) | :stranger(_) => {}
    }
  }

  for index, item in announcement.items {
    if item.majority is not none and not named.has(index) { missing.push(index) }
  }

  missing
}

// Returns none if an item with this majority needs no notice.
fn period_for(majority: Str, rules: Bylaws, announcement: Notice) -> NoticePeriod? {
  match rules.motion_notice.get(majority) {
    some(:not_needed) => none
    some(:period(period)) => period
    none => announcement.period
  }
}
