// Things that are due to happen, in order of time. Ties go in the order that they were added.
//
// An item may be in a group, whose items can be canceled together. A canceled item is skipped when
// it comes due, or swept out sooner if the agenda has doubled since the last sweep.

data Entry<T> { at: Duration, order: Int, item: T }

data Groups<T, G: Key> {
  of: fn(T) -> G?,
  canceled_before: Map<G, Int>,  // A group's entries with a lower order than this are canceled.
}

pub type Agenda<T, G: Key> {
  entries: Heap<Entry<T>>,
  groups: Groups<T, G>,
  added: Int = 0,
  size_after_sweep: Size = 0,
}

pub fn Agenda.new<T, G: Key>(take group_of: fn(T) -> G?) -> Agenda<T, G> {
  Agenda { entries: Heap(), groups: Groups { of: group_of, canceled_before: Map() } }
}

pub fn Agenda.add(edit self, at: Duration, take item: T) {
  @entries.push(Entry { at, order: @added, item }, is_earlier)
  @added += 1
  if @entries.size > 2 * @size_after_sweep {
    @entries.retain(entry => not @groups.is_canceled(entry), is_earlier)
    @size_after_sweep = @entries.size
  }
}

// Cancels the items that are in the group now, and none that are added later.
pub fn Agenda.cancel(edit self, take group: G) { _ = @groups.canceled_before.put(group, @added) }

pub fn Agenda.pop_before(edit self, end: Duration) -> (Duration, T)? {
  while (try @entries.peek()).at < end {
    entry = try @entries.pop(is_earlier)
    if not @groups.is_canceled(entry) { return (entry.at, entry.item) }
  }

  none
}

// All that's stored, in no particular order, including canceled items that are yet to be swept out.
pub fn Agenda.items<T: Copy, G>(self) -> List<T> { @entries.unordered().map(entry => entry.item) }

fn Groups.is_canceled(self, entry: Entry<T>) -> Bool {
  group = @of(entry.item) else return false
  @canceled_before.get(group) is some(cutoff) and entry.order < cutoff
}

fn is_earlier<T>(a: Entry<T>, b: Entry<T>) -> Bool { (a.at, a.order) < (b.at, b.order) }
