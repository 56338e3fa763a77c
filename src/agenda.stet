// Things that are due to happen, in order of time. Ties go in the order that they were added.

data Entry<T> { at: Duration, order: Int, item: T }

pub type Agenda<T> { entries: Heap<Entry<T>>, added: Int = 0 }

pub fn Agenda.new<T>() -> Agenda<T> { Agenda { entries: Heap() } }

pub fn Agenda.add(edit self, at: Duration, take item: T) {
  @entries.push(Entry { at, order: @added, item }, is_earlier)
  @added += 1
}

pub fn Agenda.pop_before(edit self, end: Duration) -> (Duration, T)? {
  if (try @entries.peek()).at >= end { return none }
  entry = try @entries.pop(is_earlier)
  (entry.at, entry.item)
}

// In no particular order.
pub fn Agenda.items<T: Copy>(self) -> List<T> { @entries.unordered().map(entry => entry.item) }

fn is_earlier<T>(a: Entry<T>, b: Entry<T>) -> Bool { (a.at, a.order) < (b.at, b.order) }

test "items come out as a stable sort would put them, up to the end" (seconds: List<u8>, end: u8) {
  items = List.filled_by(seconds.size, i => (Duration.from_seconds(seconds[i]), Int(i)))
  var agenda = Agenda<Int>(), popped = List<(Duration, Int)>()
  for (at, item) in items { agenda.add(at, item) }
  limit = Duration.from_seconds(end)
  while agenda.pop_before(limit) is some(next) { popped.push(next) }
  expect popped == items.filter(item => item.0 < limit).sorted_by(item => item.0)
}
