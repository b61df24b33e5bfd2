import ./backtrack { Outcome }
import ./site { Slab }

// What a search proposes, before it's checked. The outcome is that of trying every layout.
pub data Layout {
  slabs: List<Slab>,
  suggested: List<Slab>,
  has_hole: Bool,  // If so, no slabs are known that would finish it.
  outcome: Outcome,
  twins_before: Int,
  twins_after: Int,
}

pub fn Layout.is_finished(self) -> Bool { not @has_hole and @suggested.is_empty() }
