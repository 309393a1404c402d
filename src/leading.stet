// What a crowded node does to lead a move.
part of node

// Starts a move if the board suggests one. Nothing is decided until the helpers have answered.
fn Node.consider_move(edit self) {
  if @role is not :free or not @memory.has_news { return }
  own = @load() else panic("a free node has a range")
  plan = policy.choose(@first_threshold, own, @memory.board.loads()) else {
    @memory.has_news = false
    return
  }

  :slide(neighbor, _, _) = plan else return
  @moves_led += 1
  @role = :leading(Move { leader: @id, number: @moves_led, rows: own.rows }, [neighbor], :gathering)
  @memory.held.clear()
  @memory.released.clear()
  @send_requests()
}

// Asks for whatever the move is waiting for. After a crash, that includes answers that it once had.
fn Node.send_requests(edit self) {
  :leading(move, helpers, phase) = @role else return
  match phase {
    :gathering => for helper in helpers.filter(helper => not @memory.held.has(helper)) {
      @tell(helper, move, :hold)
    }
    :handing_over => {}
    :releasing => for helper in helpers.filter(helper => not @memory.released.has(helper)) {
      @tell(helper, move, :release)
    }
  }
}

fn Node.enter(edit self, phase: Phase) {
  :leading(move, helpers, _) = @role else panic("only a leader's move has phases")
  @role = :leading(move, helpers, phase)
  @send_requests()
}

fn Node.on_held(edit self, move: Move, report: Report) {
  @hear(report)
  :leading(current, helpers, :gathering) = @role else return
  if current != move { return }
  @memory.held[report.node] = report.load else panic("a node that's newly held has a range")
  if @memory.held.size == helpers.size { @decide() }
}

// Chooses again, now from loads that are exact and can't change.
fn Node.decide(edit self) {
  own = @load() else panic("a leader has a range")
  match policy.choose(@first_threshold, own, @memory.held.values()) {
    some(:slide(neighbor, side, count)) => @hand_over(neighbor, side, count)
    else => @enter(:releasing)
  }
}

// From here on the move can't be given up.
fn Node.hand_over(edit self, taker: NodeId, side: Side, count: Int) {
  @holdings.give(taker, side, count)
  @note_change()
  @enter(:handing_over)
  @send_parcel()
  @announce()
}

fn Node.on_refused(edit self, move: Move) {
  if @role is :leading(current, _, :gathering) and current == move { @enter(:releasing) }
}

fn Node.on_released(edit self, helper: NodeId, move: Move) {
  :leading(current, helpers, :releasing) = @role else return
  if current != move { return }
  @memory.released.add(helper)
  if @memory.released.size == helpers.size { @role = :free }
}
