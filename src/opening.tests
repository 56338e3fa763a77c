import ./days { padded_replay_of }

const lone = Scenario { workers: 1, dispatchers: 1, dispatcher_restarts: 0 }

const boot: Event = :worker_timer(0, :boot)
const crash: Event = :crash(:worker(0))
const recovery: Event = :recovery(:worker(0))

fn Opening.events_at(self, time: Duration) -> List<Event> {
  var agenda = copy @agenda, events = List<Event>()
  while agenda.pop_before(time + 1us) is some((at, event)) {
    if at == time { events.push(event) }
  }

  events
}

test "in a replay, a crash comes before a first boot or a recovery of the same microsecond" {
  opening = replayed(lone, padded_replay_of("crash 0s worker 1 1s\ncrash 1s worker 1 1s", lone))
  expect opening.events_at(0s) == [crash, boot]
  expect opening.events_at(1s) == [crash, recovery]
}

test "a drawn crash comes after a first boot, and on either side of a recovery" {
  setup = Scenario { ..lone, duration: 2us, downtime: 1us, worker_restarts: 2 }
  var rng = random.new(1)
  openings = List.filled_by(50, _ => drawn(setup, random.new(0), edit rng))
  starts: List<List<Event>> = [[boot], [boot, crash], [boot, crash, crash]]
  expect Set.of(openings.map(opening => opening.events_at(0s))) == Set.of(starts)

  ties = Set.of(openings.map(opening => opening.events_at(1us)))
  expect ties.has([crash, recovery]) and ties.has([recovery, crash])
}
