// The causes that she counts as others in History.
import json { Json }
import ./stoppage { Cause }

// A cause's key, and what its row was called when she chose it.
pub data Named { cause: Cause, name: Text }

pub data Link { member: Named, head: Named }

pub type Links { pub readonly all: List<Link> = [] }
  // No row is hidden under another, so one look finds where a cause is counted.
  // allow(slow-guard): she makes each link by hand, so there are few.
  claim every link in @all {
    every other in @all { link.head.cause != other.member.cause }
  }

pub Links is Json

pub fn Links.new() -> Links { Links {} }

// The row that the cause with this key is counted under.
pub fn Links.row_of(self, cause: Cause) -> Cause {
  @all.first_where(it => it.member.cause == cause)?.head.cause else cause
}

pub fn Links.under(self, row: Cause) -> List<Named> {
  @all.filter(it => it.head.cause == row).map(it => it.member)
}

// Puts one row under another, along with the causes that were under it. This does nothing unless
// they're two rows, which another tab may have seen to.
pub fn Links.count_as(edit self, moved: Named, head: Named) {
  spec are_rows = moved.cause != head.cause
    and old @row_of(moved.cause) == moved.cause
    and old @row_of(head.cause) == head.cause
  claim every cause: Cause {
    @row_of(cause)
      == if are_rows and old @row_of(cause) == moved.cause {
        head.cause
      } else {
        old @row_of(cause)
      }
  }

  if moved.cause == head.cause { return }
  if @all.any(it => it.member.cause == moved.cause or it.member.cause == head.cause) { return }
  @all = @all.map(it => if it.head.cause == moved.cause { Link { ..it, head } } else { it })
    + [Link { member: moved, head }]
}

pub fn Links.separate(edit self, cause: Cause) {
  claim every other: Cause {
    @row_of(other) == if other == cause { cause } else { old @row_of(other) }
  }

  @all.retain(it => it.member.cause != cause)
}
