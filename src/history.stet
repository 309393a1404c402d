// The work that the importer is given.
import ./ranges { Range }
import ./shard { Row }

// `rows` are the puts and deletes.
pub data History { rows: List<Row> = [], scans: List<Scan> = [] }

// `after` is how many puts and deletes come before it. It has no range if it ends before any name.
pub data Scan { after: Size, range: Range? }
