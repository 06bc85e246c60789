// Which tip moves next.

pub type Time = F64 where not it.is_nan()

data Turn { time: Time, track: Size }

pub type Turns {
  // When each growing tip next has something to do.
  pub readonly due: Map<Size, Time> = Map(),
  // A tip gets a new turn whenever its plans change, and the old one stays in the queue.
  queue: Heap<Turn> = Heap(),
}
  claim is_heap(@queue.items(), goes_first)
  claim every track, time in @due { @queue.items().count_of(Turn { time, track }) > 0 }

// In a dead heat, the crack that started first gets there first.
fn goes_first(a: Turn, b: Turn) -> Bool {
  a.time < b.time or (a.time == b.time and a.track < b.track)
}

pub fn Turns.new() -> Turns {
  claim result.due.is_empty()

  Turns {}
}

// Says when a tip is next due, or with none, that it has stopped.
pub fn Turns.set(edit self, track: Size, due: F64?) {
  claim if due is some(time) { @due.get(track) == time } else { not @due.has(track) }
  claim every other: Size {
    other == track or identical(@due.get(other), (old @due).get(other))
  }

  time = due else {
    _ = @due.swap_remove(track)
    return
  }

  if @due.get(track) == time { return }
  @due[track] = time
  @queue.push(Turn { time, track }, goes_first)
}

// The tip that's due first, unless that's after this time. It stays due until it's set again.
pub fn Turns.first(edit self, until: F64) -> Size? {
  claim identical(@due, old @due)
  claim (result is none) == every _, time in @due { not time <= until }
  claim if result is some(track) {
    @due.get(track) is some(soonest)
      and every other, time in @due { soonest < time or (soonest == time and track <= other) }
  }

  while @queue.peek() is some(turn) {
    invariant is_heap(@queue.items(), goes_first)
    invariant every track, time in @due { @queue.items().count_of(Turn { time, track }) > 0 }

    proof heap_root_is_minimum(@queue.items(), goes_first)
    if @due.get(turn.track) == turn.time {
      return if turn.time <= until { turn.track } else { none }
    }

    _ = @queue.pop(goes_first)
  }

  none
}
