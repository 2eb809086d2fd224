// A queue of events that holds each at most once.

pub type Worklist { queue: Deque<Size>, is_queued: List<Bool> }
  claim every event, is_queued in @is_queued {
    if is_queued { @queue.items().has(event) }
  }

pub spec fn Worklist.has(self, event: Size) -> Bool { @queue.items().has(event) }

pub fn Worklist.new(event_count: Size) -> Worklist {
  Worklist { queue: Deque(), is_queued: List.filled(event_count, false) }
}

pub fn Worklist.add(edit self, event: Size) {
  claim @has(event)
  claim every other: Size {
    if (old self).has(other) { @has(other) }
  }

  if @is_queued[event] { return }
  @is_queued[event] = true
  @queue.push_back(event)
}

pub fn Worklist.pop(edit self) -> Size? {
  claim every other: Size {
    if (old self).has(other) { @has(other) or result == other }
  }

  claim if result is none {
    every other: Size { not (old self).has(other) }
  }

  event = try @queue.pop_front()
  @is_queued[event] = false
  event
}
