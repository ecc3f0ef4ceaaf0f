// Judges a motion against the agenda that the members were sent.
import ./bylaws { Bylaws }
import ./minutes { Motion }
import ./notice { ItemIndex, Notice }

// Why a motion shouldn't have been put as it was, however the votes went.
pub type Objection = no_item | for_discussion(ItemIndex)

pub fn objections(motion: Motion, rules: Bylaws, announcement: Notice) -> List<Objection> {
  is_checked = not announcement.items.is_empty() or not rules.motion_notice.is_empty()
  is_excused = rules.motion_notice.get(motion.majority_name) is some(:not_needed)
  subject = motion.subject else return if is_checked and not is_excused { [:no_item] } else { [] }
  item = announcement.items[subject.item]
  if item.majority is none and not is_excused { [:for_discussion(subject.item)] } else { [] }
}
