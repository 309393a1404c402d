// The client that feeds changes to the nodes, and scans them, while they rebalance.
import ./board { Board }
import ./messages { Envelope, Message, Page }
import ./policy { NodeId }
import ./ranges { Range }
import ./shard { Change, Entry }
import ./work { Work }

// The most changes that wait for a confirmation at once.
const window = 64

// What a scan gave, and the nodes that gave any of it.
pub data Listing { entries: List<Entry> = [], givers: Set<NodeId> = Set() }

// A scan that's under way. It reads from one node after another, and has `rest` left to read.
data Reading { rest: Range, listing: Listing = Listing {} }

pub type Importer {
  pub readonly work: Work,
  pub readonly offered: Size = 0,         // The changes from this index on haven't been sent yet.
  unconfirmed: Map<Int, Change> = Map(),  // By number, since several may have one name.
  // Scans run one at a time, so this is also the next one's index.
  pub readonly scans_done: Size = 0,
  pub readonly pages_read: Size = 0,
  reading: Reading? = none,
  listings: List<Listing> = [],
  board: Board = Board(),
  outbox: List<Envelope> = [],
}
  // Nothing that a scan has yet to read is being changed, so any page that answers it is right.
  claim if @reading is some(reading) {
    every _, change in @unconfirmed { not reading.rest.covers(change.name) }
  }

pub fn Importer.new(take work: Work) -> Importer { Importer { work } }

pub fn Importer.confirmed_count(self) -> Int { @offered - @unconfirmed.size }

pub fn Importer.lines_done(self) -> Int { @confirmed_count() + @scans_done }

pub fn Importer.is_done(self) -> Bool { @lines_done() == @work.line_count() }

// True if a node has said that the change at this index, or a later one of its name, is on its
// disk.
pub fn Importer.is_confirmed(self, index: Int) -> Bool {
  index < @offered and not @unconfirmed.has(@work.changes[index].number)
}

// Repeats each unanswered request, since it may have been lost, or have met a busy or wrong node.
pub fn Importer.tick(edit self) {
  for change in @unconfirmed.values() { @send(change) }
  @ask_for_page()
  @fill_window()
}

pub fn Importer.receive(edit self, message: Message) {
  match message {
    :applied(_, number) => {
      _ = @unconfirmed.swap_remove(number)
      @fill_window()
    }
    :news(report) => @board.post(report)
    :page(number, page) => @read(number, page.value)
    :apply(_) | :scan(_, _) | :hello | :move(_, _) => panic("that message is only sent to nodes")
  }
}

// Hands over the messages that the last step sent.
pub fn Importer.take_outbox(edit self) -> List<Envelope> { @outbox.take() }

// Hands over the scans that have finished since the last call, in their order.
pub fn Importer.take_listings(edit self) -> List<Listing> { @listings.take() }

// Starts lines in their order, until one has to wait.
fn Importer.fill_window(edit self) {
  loop {
    next_scan = @scans_done + if @reading is none { 0 } else { 1 }
    is_scan_next = @work.scans.get(next_scan)?.after == @offered
    if not (if is_scan_next { @start_scan() } else { @offer_change() }) { return }
  }
}

// Returns false if there's no change left, or the next one has to wait.
fn Importer.offer_change(edit self) -> Bool {
  if @unconfirmed.size >= window { return false }
  change = @work.changes.get(@offered) else return false
  if @reading is some(reading) and reading.rest.covers(change.name) { return false }
  @offered += 1
  @unconfirmed[change.number] = change
  @send(change)
  true
}

// Returns false if the scan has to wait for the one before, or for a change in its range.
fn Importer.start_scan(edit self) -> Bool {
  if @reading is not none { return false }
  if @work.scans[@scans_done].range is some(range) {
    if @unconfirmed.any((_, change) => range.covers(change.name)) { return false }
    @reading = Reading { rest: range }
    @ask_for_page()
  } else {
    @finish_scan(Listing {})
  }

  true
}

fn Importer.ask_for_page(edit self) {
  if @reading is some(reading) {
    @send_to_owner(reading.rest.low, :scan(@scans_done, reading.rest))
  }
}

// Only a page that starts where the scan has got to is used, so none is read twice.
fn Importer.read(edit self, number: Size, page: Page) {
  edit reading = @reading else return
  if number != @scans_done or page.range.low != reading.rest.low { return }
  @pages_read += 1
  reading.listing.entries.extend(page.entries)
  if not page.entries.is_empty() { reading.listing.givers.add(page.node) }
  if page.range.high is some(end) and reading.rest.covers(end) {
    reading.rest = Range { low: end, high: reading.rest.high }
    @ask_for_page()
  } else {
    listing = replace(edit reading.listing, Listing {})
    @finish_scan(listing)
  }

  @fill_window()
}

fn Importer.finish_scan(edit self, take listing: Listing) {
  @reading = none
  @listings.push(listing)
  @scans_done += 1
}

// A delete waits for a tick after the earlier puts are in, since it would shut them out.
fn Importer.send(edit self, change: Change) {
  if change.value is none
      and @unconfirmed.any((number, other) => number < change.number and other.value is not none) {
    return
  }

  @send_to_owner(change.name, :apply(change))
}

// A request whose owner isn't known waits for a later tick.
fn Importer.send_to_owner(edit self, name: Str, take message: Message) {
  owner = @board.nodes_where(range => range.covers(name)).first() else return
  @outbox.push(Envelope { from: :importer, to: :node(owner), message })
}
