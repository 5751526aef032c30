// The alarms that are set on the pretend clock, and the time that it has reached.
import ./clock { Time }
import ./spans { Millis }

// Alarms for the same moment ring by their turn, and then in the order of their nodes. So an answer
// at the very moment of a limit counts, as does a rollback with no undo step left, and no step
// starts at the moment when it should be stopped.
pub table Alarm | turn: u8 {
  answer        | 0  // an attempt at a step ends
  call_off      | 1  // a failed optional group drops what it was about to start
  pass          | 1  // a rollback comes to a node, or comes back to a group
  limit         | 2  // a group's time is up
  cutoff        | 3  // a group's grace is up
  wake          | 4  // a step or a group may begin an attempt
}

// It keeps its alarm's turn, since looking that up in each comparison slows a wide parallel group.
data Booking { at: Time, turn: u8, node: Size, alarm: Alarm }

fn Booking.new(at: Time, node: Size, alarm: Alarm) -> Booking {
  Booking { at, turn: alarm.turn, node, alarm }
}

// A node has at most one alarm of each kind, whose time is in `due`. The queue may also hold
// bookings that have since been moved or canceled.
pub type Agenda { now: Time, due: Map<(Size, Alarm), Time>, queue: Heap<Booking> }

fn rings_before(a: Booking, b: Booking) -> Bool { (a.at, a.turn, a.node) < (b.at, b.turn, b.node) }

// Returns a queue with just the alarms that are set.
fn bookings(due: Map<(Size, Alarm), Time>) -> Heap<Booking> {
  Heap.of(due.map((key, at) => Booking(at, key.0, key.1)), rings_before)
}

pub fn Agenda.new() -> Agenda { Agenda { now: 0, due: Map(), queue: Heap() } }

// Returns the time for something that's happening now, which has to be on the clock.
pub fn Agenda.read_clock(self) -> Millis { clock.reading(@now) }

// Sets an alarm, or moves it if it's already set.
pub fn Agenda.set(edit self, node: Size, alarm: Alarm, delay: Time) {
  // Only this adds to the queue, so its size depends on the workflow's, and not on the retries.
  claim @queue.size <= 2 * @due.size

  at = @now + delay
  @due[(node, alarm)] = at
  @queue.push(Booking(at, node, alarm), rings_before)
  if @queue.size > 2 * @due.size { @queue = bookings(@due) }
}

pub fn Agenda.is_set(self, node: Size, alarm: Alarm) -> Bool { @due.has((node, alarm)) }
pub fn Agenda.is_due(self, node: Size, alarm: Alarm) -> Bool { @due.get((node, alarm)) == @now }
pub fn Agenda.cancel(edit self, node: Size, alarm: Alarm) { _ = @due.swap_remove((node, alarm)) }

// Moves the clock on to the next alarm and returns it, or returns none if none is set.
pub fn Agenda.ring_next(edit self) -> (Size, Alarm)? {
  loop {
    booking = try @queue.pop(rings_before)
    if @due.get((booking.node, booking.alarm)) == booking.at {
      @cancel(booking.node, booking.alarm)
      @now = booking.at
      return (booking.node, booking.alarm)
    }
  }
}

test "alarms ring by time, turn and node, unless they've been moved or canceled" {
  var agenda = Agenda()
  for node in reverse 0..4 { agenda.set(node, :wake, 5) }
  agenda.set(9, :answer, 5)
  agenda.set(3, :wake, 1)
  agenda.set(1, :wake, 7)
  agenda.cancel(1, :wake)

  for next in [(3, Alarm.wake), (9, Alarm.answer), (0, Alarm.wake), (2, Alarm.wake)] {
    expect agenda.ring_next() is some((node, alarm)) and node == next.0 and alarm == next.1
  }

  expect agenda.ring_next() is none and agenda.read_clock() == 5
  agenda.set(0, :wake, Int.max_value())
  expect agenda.read_clock() == 5 and agenda.ring_next() is not none
  expect agenda.read_clock() fails clock.Overflow {}
}

test "calling off and passing share a turn, so they ring in the order of their nodes" {
  var agenda = Agenda()
  alarms: List<Alarm> = [:pass, :call_off, :pass]
  for node, alarm in reverse alarms { agenda.set(node, alarm, 0) }

  for node, alarm in alarms {
    expect agenda.ring_next() is some(rung) and rung.0 == node and rung.1 == alarm
  }
}

test "a limit that's set and canceled at each retry doesn't pile up" {
  var agenda = Agenda()
  for _ in 0..1000 {
    agenda.set(1, :limit, 86_400_000)
    agenda.set(2, :answer, 1000)
    _ = agenda.ring_next()
    agenda.cancel(1, :limit)
  }

  expect agenda.queue.size <= 4
}
