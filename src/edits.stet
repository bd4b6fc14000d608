// The two ways to edit the catalog. Each comes down to a Change, once the catalog has been read.
import ./access { Admin }
import ./catalog { Catalog, Change, Undeclared }
import ./operation { Name }
import ./renames

pub type Edit = change(Change) | rename(Rename)

// `admin` is none if an engineer asks.
pub data Rename { from: Name, to: Name, admin: Admin? }

spec fn Edit.has_good_names(self, stored: Catalog) -> Bool {
  match self {
    :change(change) => stored.allows_removals(change)
    :rename(rename) => stored.operations.has(rename.from)
  }
}

// Fails unless each operation that the edit removes or renames is there for it to take.
pub fn Edit.check_names(self, stored: Catalog) {
  claim succeeds == @has_good_names(stored)

  match self {
    :change(change) => stored.check_removals(change)
    :rename(rename) => if not stored.operations.has(rename.from) { fail Undeclared {} }
  }
}

// Fails if a rename's new name is taken.
pub fn Edit.into_change(take self, stored: Catalog) -> Change {
  proved require @has_good_names(stored)
  claim if succeeds { stored.allows_removals(result) }

  match take self {
    :change(change) => change
    :rename(rename) => renames.change_for(stored, rename.from, rename.to)
  }
}
