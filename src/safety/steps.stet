// All that the proof of the whole cluster needs to know about one node's step.
import ../holdings { Holdings, gains_change, gains_shard, has_same_contents }
import ../messages { Address, Envelope, Message, Move }
import ../node { Node, Phase, Stage }
import ../policy

pub type Event = arrival(from: Address, Message) | tick | restart

// Takes one step of a real node, and returns what it sent.
pub fn take_step(edit node: Node, event: Event) -> List<Envelope> {
  proved require node.outbox().is_empty()

  claim is_step(old node, node, event)
  claim node.outbox().is_empty() and every envelope in result { node.may_send(envelope) }

  match event {
    :arrival(from, message) => node.receive(from, message)
    :tick => node.tick()
    :restart => node.restart()
  }

  node.take_outbox()
}

pub spec fn is_step(before: Node, after: Node, event: Event) -> Bool {
  after.id == before.id
    and after.first_threshold == before.first_threshold
    and after.moves_led >= before.moves_led
    and every move: Move {
      after.is_released_from(move) == (before.is_released_from(move) or event.releases(move))
    }
    and match before.role {
      :free => is_free_step(before, after, event)
      :helping(move, stage) => is_helper_step(before, after, event, move, stage)
      :leading(move, _, phase) => is_leader_step(before, after, event, move, phase)
    }
}

spec fn is_free_step(before: Node, after: Node, event: Event) -> Bool {
  (after.role is :free | :helping(_, :waiting) or after.has_begun_move(before))
    and (identical(after.holdings, before.holdings)
      or (event is :arrival(_, :apply(change))
        and gains_change(before.holdings, after.holdings, change)
        and after.holdings.shard is not none
        and identical(after.holdings.parcel, before.holdings.parcel)))
}

spec fn is_helper_step(before: Node, after: Node, event: Event, move: Move, stage: Stage) -> Bool {
  (was, now) = (before.holdings, after.holdings)
  if event.releases(move) {
    after.role is :free | :helping(_, :waiting) and identical(now, was)
  } else if after.role == before.role {
    identical(now, was) or drops_parcel(before, after, event)
  } else if event is :arrival(_, :move(sent_in, step)) and sent_in == move {
    match step {
      :vacate(_) =>
        stage is :waiting and after.role == :helping(move, :vacating) and packs(was, now)
      :parcel(given) => {
        after.role == :helping(move, :received)
          and was.parcel is none
          and now.shard is not none
          and gains_shard(was, now, given.value)
      }
      else => false
    }
  } else {
    false
  }
}

spec fn is_leader_step(before: Node, after: Node, event: Event, move: Move, phase: Phase) -> Bool {
  (was, now) = (before.holdings, after.holdings)
  if after.role == before.role { return identical(now, was) }
  :leading(current, _, next) = after.role
    else return phase is :releasing(_)
      and after.role is :free | :helping(_, :waiting)
      and identical(now, was)

  current == move and match (phase, next) {
    (:gathering(_), :handing_over) => packs(was, now)
    (:gathering(_), :gathering(held)) => {
      identical(now, was)
        and event is :arrival(_, message)
        and before.role.is_answered(move, message, held)
    }
    (:gathering(earlier), :recruiting(_, _)) => {
      identical(now, was)
        and event is :arrival(_, :move(sent_in, :held(report)))
        and sent_in == move
        and report.load is some(load)
        and after.load() is some(own)
        and policy.has_full_neighbors(after.first_threshold, own, earlier + [load])
    }
    (:gathering(_) | :releasing(_), :releasing(_)) => identical(now, was)
    (:recruiting(recruit, _), :handing_over) => {
      event is :arrival(_, :move(sent_in, :vacated))
        and sent_in == move
        and packs(was, now)
        and now.parcel?.to == recruit
    }
    (:handing_over, :releasing(_)) => drops_parcel(before, after, event)
    else => false
  }
}

// A release also ends its leader's earlier moves.
spec fn Event.releases(self, move: Move) -> Bool {
  self is :arrival(_, :move(ended, :release))
    and ended.leader == move.leader
    and ended.number >= move.number
}

spec fn packs(was: Holdings, now: Holdings) -> Bool {
  was.parcel is none and now.parcel is not none and has_same_contents(was, now)
}

spec fn drops_parcel(before: Node, after: Node, event: Event) -> Bool {
  event is :arrival(from, message)
    and before.is_receipt(from, message)
    and identical(after.holdings.shard, before.holdings.shard)
    and after.holdings.parcel is none
}
