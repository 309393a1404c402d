// What a node does to help another node's move.
part of node

fn Node.on_hold(edit self, move: Move) {
  // A move that isn't over is told yes or no, unless it's waiting for one that doesn't outrank it.
  claim (@memory.outbox.size > old @memory.outbox.size
      and @memory.outbox.last()?.message is some(:move(answered, :held(_) | :refused))
      and answered == move)
    or @is_released_from(move)
    or (@role.move() is some(current) and current != move and not current.outranks(move))

  // A late copy of a request mustn't reopen a move, or a late copy of its parcel would be taken
  // too.
  if @is_released_from(move) { return }

  if @role is :free { @role = :helping(move, :waiting) }
  if @role.move() == move {
    @tell(move.leader, move, :held(@report()))
  } else if @role.move() is some(current) and current.outranks(move) {
    @tell(move.leader, move, :refused)
  } else if @memory.next_to_help is not some(next) or move.outranks(next) {
    @memory.next_to_help = move
  }
}

// A node that has just become free helps a waiting move at once. If it waited to be asked again, it
// might always have started another doomed move of its own by then.
fn Node.help_next(edit self) {
  if @role is :free and @memory.next_to_help.take() is some(move) { @on_hold(move) }
}

fn Node.on_vacate(edit self, move: Move, heir: NodeId) {
  :helping(current, stage) = @role else return
  if current != move { return }
  if stage is :waiting {
    @holdings.give_all(heir)
    @note_change()
    @role = :helping(move, :vacating)
    @send_parcel()
    @announce()
  } else if stage is :vacating and @holdings.parcel is none {
    @tell(move.leader, move, :vacated)
  }
}

fn Node.on_parcel(edit self, giver: NodeId, move: Move, given: Shard) {
  // A receipt is sent only by a node that has taken this move's parcel.
  claim identical(self, old self) or @role == :helping(move, :received)

  // The first copy to arrive is taken whole.
  claim if old @role == :helping(move, :waiting) or old @role == :helping(move, :vacating) {
    every name: Text {
      if given.range.covers(name) {
        @holdings.serves(name) and @holdings.stored(name) == given.rows.get(name)
      }
    }
  }

  :helping(current, stage) = @role else return
  if current != move { return }
  if stage is not :received {
    @holdings.accept(given)
    @role = :helping(move, :received)
    @note_change()
    @announce()
  }

  @tell(giver, move, :received)
}

// A release may overtake its hold, so it's recorded even by a node that was never held.
fn Node.on_release(edit self, move: Move) {
  if not @is_released_from(move) {
    if @role is :helping(current, _)
        and current.leader == move.leader
        and current.number <= move.number {
      @role = :free
    }

    @last_released[move.leader] = move.number
  }

  @tell(move.leader, move, :released)
  @help_next()
}

pub fn Node.is_released_from(self, move: Move) -> Bool {
  @last_released.get(move.leader) is some(number) and move.number <= number
}
