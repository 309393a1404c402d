// What a run has to do: the puts, deletes and scans that the importer sends.
import ./ranges { Range }
import ./shard { Change }

// The changes are numbered from 0. A replay's are in the order of those numbers. Made-up ones are
// all puts of different names, so they may be in any order.
pub data Work { source: Source = :replay, changes: List<Change> = [], scans: List<Scan> = [] }

pub type Source = made_up | replay

// `after` is how many changes come before it. It has no range if no name could be in it.
pub data Scan { after: Size, range: Range? }

pub fn Work.line_count(self) -> Int { @changes.size + @scans.size }

// Passes on each name that has a row once all of the changes have been made.
pub fn Work.each_name_left(self, on_name: fn(Str)) {
  match @source {
    // Nothing is replaced or deleted, so a large import is spared a set of all of its names.
    :made_up => for put in @changes { on_name(put.name) }
    :replay => {
      var names = Set<Str>()
      for change in @changes {
        if change.value is none { names.swap_remove(change.name) } else { names.add(change.name) }
      }

      for name in names { on_name(name) }
    }
  }
}
