// Decides whether a shift can be kept beside those that are kept already.
import ./kept { Kept }

// A panel's export is seldom cut on the hour, so two shifts' logs may both cover this long.
pub const max_overlap_minutes = 15

// Why a shift can't be kept beside another.
pub type Obstacle = lies_within | encloses | long_overlap

pub data Clash { other: Kept, why: Obstacle }

// The earliest of `others` that this shift can't be kept beside.
pub fn find_clash(shift: Kept, others: [Kept]) -> Clash? {
  claim (result is none) == every other in others { may_be_beside(shift, other) }
  claim if result is some(found) {
    others.has(found.other) and not may_be_beside(shift, found.other) and every other in others {
      may_be_beside(shift, other) or found.other.begins() <= other.begins()
    }
  }

  other = try others.filter(it => obstacle(shift, it) is not none).min_by(it => it.begins())
  Clash { other, why: try obstacle(shift, other) }
}

fn obstacle(shift: Kept, other: Kept) -> Obstacle? {
  if lies_within(shift, other) { return :lies_within }
  if lies_within(other, shift) { return :encloses }
  if is_too_long(overlap(shift, other)) { :long_overlap } else { none }
}

fn lies_within(inner: Kept, outer: Kept) -> Bool {
  outer.begins() <= inner.begins() and inner.ends() <= outer.ends()
}

// The seconds that both logs cover.
pub fn overlap(shift: Kept, other: Kept) -> Int {
  max(0, min(shift.ends(), other.ends()) - max(shift.begins(), other.begins()))
}

pub fn is_too_long(seconds: Int) -> Bool { seconds > max_overlap_minutes * 60 }

spec fn may_be_beside(shift: Kept, other: Kept) -> Bool {
  leads(shift, other) or leads(other, shift)
}

// It begins and ends before the next does, and ends at most 15 minutes after that one begins.
spec fn leads(shift: Kept, next: Kept) -> Bool {
  shift.begins() < next.begins()
    and shift.ends() < next.ends()
    and shift.ends() - next.begins() <= 900
}
