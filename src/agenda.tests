// One item in three is in no group.
fn group_of(item: Int) -> Int? {
  if item % 3 == 0 { none } else { item % 3 }
}

test "items come out as a stable sort would put them, up to the end" (seconds: List<u8>, end: u8) {
  items = List.filled_by(seconds.size, i => (Duration.from_seconds(seconds[i]), Int(i)))
  var agenda = Agenda<Int, Int>(group_of), popped = List<(Duration, Int)>()
  for (at, item) in items { agenda.add(at, item) }
  limit = Duration.from_seconds(end)
  while agenda.pop_before(limit) is some(next) { popped.push(next) }
  expect popped == items.filter(item => item.0 < limit).sorted_by(item => item.0)
}

type Group = Int where 1 <= it <= 2
type Step = add(seconds: u8) | cancel(Group) | pop_before(seconds: u8)

test "just the canceled items never come out, and they don't pile up" (steps: List<Step>) {
  var agenda = Agenda<Int, Int>(group_of), pending = List<(Duration, Int)>(), most = 0
  for item, step in steps {
    match step {
      :add(seconds) => {
        agenda.add(1s * seconds, item)
        pending.push((1s * seconds, item))
        pending.sort_by(entry => entry.0)
      }
      :cancel(group) => {
        agenda.cancel(group)
        pending.retain(entry => group_of(entry.1) != group)
      }
      :pop_before(seconds) => {
        due = pending.first_where(entry => entry.0 < 1s * seconds)
        expect agenda.pop_before(1s * seconds) == due
        if due is not none { pending.remove(0) }
      }
    }

    most = max(most, pending.size)
    expect agenda.items().size <= 2 * most
  }

  for entry in pending { expect agenda.pop_before(1h) == entry }
  expect agenda.pop_before(1h) is none
}
