// What a run has to do: the puts, deletes and scans that the importer sends.
import ./ranges { Range }
import ./shard { Change }

// The changes need different numbers, from 0. Unless they're all puts of different names, they have
// to be in the order of those numbers.
pub data Work { changes: List<Change> = [], scans: List<Scan> = [] }

// `after` is how many changes come before it. It has no range if no name could be in it.
pub data Scan { after: Size, range: Range? }

pub fn Work.line_count(self) -> Int { @changes.size + @scans.size }
