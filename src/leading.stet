// What a crowded node does to lead a move.
part of node

// Starts a move if the board suggests one. Nothing is decided until the helpers have answered.
fn Node.consider_move(edit self) {
  if @role is not :free or not @memory.has_news { return }
  own = @load() else panic("a free node has a range")
  others = @memory.board.loads()
  plan = policy.choose(@first_threshold, own, others) else {
    @memory.has_news = false
    return
  }

  @moves_led += 1
  move = Move { leader: @id, number: @moves_led, rows: own.rows }
  @role = :leading(move, helpers_for(plan, own, others), :gathering([]))
  @send_requests()
}

// A recruiting move holds both neighbors too, so that they're still full when the recruit moves.
fn helpers_for(plan: policy.Plan, own: Load, others: [Load]) -> List<NodeId> {
  match plan {
    :slide(neighbor, _, _) => [neighbor]
    :recruit(recruit, heir) => {
      others
        .filter(
          other => other.node == recruit or other.node == heir or other.range.touches(own.range)
        )
        .map(other => other.node)
    }
  }
}

// Asks for whatever the move is waiting for.
fn Node.send_requests(edit self) {
  :leading(move, helpers, phase) = copy @role else return
  match phase {
    :gathering(held) => for helper in helpers {
      if not held.any(load => load.node == helper) { @tell(helper, move, :hold) }
    }
    :recruiting(recruit, heir) => @tell(recruit, move, :vacate(heir))
    :handing_over => {}
    :releasing(released) => for helper in helpers {
      if not released.has(helper) { @tell(helper, move, :release) }
    }
  }
}

fn Node.enter(edit self, phase: Phase) {
  proved require @holdings.parcel is none

  :leading(move, helpers, _) = @role else panic("only a leader's move has phases")
  @role = :leading(move, helpers, phase)
  @send_requests()
}

fn Node.on_held(edit self, move: Move, report: Report) {
  @hear(report)
  :leading(current, helpers, :gathering(earlier)) = @role else return
  if current != move or earlier.any(load => load.node == report.node) { return }
  var held = copy earlier
  held.push(report.load else panic("a node that's newly held has a range"))
  if held.size == helpers.size {
    @decide(held)
  } else {
    @role = :leading(move, helpers, :gathering(held))
  }
}

// Chooses again, now from loads that are exact and can't change. A move that goes ahead from here
// is never given up.
fn Node.decide(edit self, held: [Load]) {
  proved require @role is :leading(_, _, :gathering(_))

  own = @load() else panic("a leader has a range")
  match policy.choose(@first_threshold, own, held) {
    some(:slide(neighbor, side, count)) => @hand_over(neighbor, side, count)
    some(:recruit(recruit, heir)) => @enter(:recruiting(recruit, heir))
    none => @enter(:releasing([]))
  }
}

fn Node.on_vacated(edit self, move: Move) {
  :leading(current, _, :recruiting(recruit, _)) = @role else return
  if current == move { @hand_over(recruit, :right, @holdings.row_count() / 2) }
}

fn Node.hand_over(edit self, taker: NodeId, side: Side, count: Int) {
  proved require @holdings.parcel is none

  @enter(:handing_over)
  @holdings.give(taker, side, count)
  @note_change()
  @send_parcel()
  @announce()
}

fn Node.on_refused(edit self, move: Move) {
  if @role is :leading(current, _, :gathering(_)) and current == move { @enter(:releasing([])) }
}

fn Node.on_released(edit self, helper: NodeId, move: Move) {
  :leading(current, helpers, :releasing(earlier)) = @role else return
  if current != move or earlier.has(helper) { return }
  released = earlier + [helper]
  @role = if released.size == helpers.size {
    :free
  } else {
    :leading(move, helpers, :releasing(released))
  }

  @help_next()
}
