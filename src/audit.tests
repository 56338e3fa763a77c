// Watches a run from outside. It searches the whole cluster at each event, and uses neither the
// meter's idleness nor the ledgers. Keep it apart from the code that it checks, however alike they
// look, or one slip could change both.
import ./event { Event }
import ./protocol { JobId }
import ./simulation { Simulation }
import ./token { Token }

pub data Audit {
  accepted: Set<JobId> = Set(),
  waits: Map<JobId, Duration> = Map(),
  finished: Set<JobId> = Set(),
  tokens_seen: Set<Token> = Set(),
  tokens_honored: Set<Token> = Set(),
  idle: Duration = 0s,
  unused: Duration = 0s,
}

pub fn live_workers(world: Simulation) -> List<Int> {
  List.filled_by(world.workers.size, id => Int(id)).filter(id => world.is_up(:worker(id)))
}

pub fn Audit.pass_time(edit self, world: Simulation, pending: [Event], until: Duration) {
  live = live_workers(world)
  idle = live.count(id => world.workers[id].running is none)
  waiting = live.sum(id => world.workers[id].queue.size)
    + world.dispatchers.sum(node => node.held.size)
    + pending.count(event => event is :delivery(message) and message.job() is not none)
  @idle += (until - world.now) * idle
  @unused += (until - world.now) * min(idle, waiting)

  // No job has vanished, or been copied.
  expect @accepted.size == waiting + (live.size - idle) + @finished.size + world.meter.lost_jobs
}

pub fn Audit.apply(edit self, edit world: Simulation, at: Duration, event: Event) {
  @pass_time(world, world.agenda.items() + [event], at)
  running = world.workers.map(node => node.running)
  if event is :arrival(job) and world.is_up(:dispatcher(job.dispatcher)) { @accepted.add(job.id) }
  if event is :delivery(:to_dispatcher(_, :volunteer(token))) { @tokens_seen.add(token) }
  if event is :worker_timer(id, :done(job))
      and world.is_up(:worker(id))
      and running[id]?.id == job {
    @finished.add(job)
  }

  world.apply(at, event)

  for id, node in world.workers {
    if node.running is some(job) and node.running != running[id] {
      expect @waits.put(job.id, at - job.arrival) is none
      if event is :delivery(:to_worker(_, :assign(_, some(token)))) { @honor(token) }
    }
  }
}

fn Audit.honor(edit self, token: Token) {
  expect not @tokens_honored.has(token)
  expect not @tokens_seen.any(
    other => other.worker == token.worker and other.number.is_newer_than(token.number)
  )
  @tokens_honored.add(token)
}
