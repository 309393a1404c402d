// Simulated time, and the events that are waiting for it.

pub type Timeline<T> {
  pub readonly now: Duration = 0s,
  waiting: Heap<Timed<T>> = Heap(),
  scheduled: Size = 0,
}

// Events that are due at the same time come out in the order that they were scheduled.
type Timed<T> { due: Duration, order: Size, event: T }

fn is_earlier<T>(a: Timed<T>, b: Timed<T>) -> Bool { (a.due, a.order) < (b.due, b.order) }

pub fn Timeline.new<T>() -> Timeline<T> { Timeline {} }

pub fn Timeline.schedule(edit self, delay: Duration, take event: T) {
  @waiting.push(Timed { due: @now + delay, order: @scheduled, event }, (a, b) => is_earlier(a, b))
  @scheduled += 1
}

// Moves the time on to the next event, and returns that.
pub fn Timeline.advance(edit self) -> T? {
  next = try @waiting.pop((a, b) => is_earlier(a, b))
  @now = next.due
  take next.event
}

test "events come out by time, and then in the order that they were scheduled" {
  var timeline = Timeline<Text>()
  timeline.schedule(5ms, "second")
  timeline.schedule(5ms, "third")
  timeline.schedule(2ms, "first")
  expect timeline.advance() == "first" and timeline.now == 2ms
  timeline.schedule(3ms, "fourth")
  expect timeline.advance() == "second" and timeline.advance() == "third"
  expect timeline.advance() == "fourth" and timeline.now == 5ms
  expect timeline.advance() is none
}
