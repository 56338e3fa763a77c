// Lets a run go on past --duration, with no new jobs, until every job is settled.
import ./clock { eternity }
import ./protocol { DispatcherId }
import ./replay { Outage, Replay }
import ./scenario { Policy, Scenario }
import ./simulation { Simulation }

// A drain would have to go on past the longest Duration.
pub data OutOfTime {}

// Runs until --duration, but fails as soon as a replay's dispatcher goes down for good with jobs
// that it can then never settle. That may be thousands of years before the drain would begin.
pub fn lead_up(edit world: Simulation, setup: Scenario, day: Replay?) {
  outages = day?.outages_before(setup.duration) else []
  for (at, id) in last_crashes(outages) {
    world.run_until(at)
    if not world.dispatchers[id].ledger.counts().are_settled() { fail OutOfTime {} }
  }

  world.run_until(setup.duration)
}

// When each dispatcher goes down until the clock stops, if it does, in order of time.
fn last_crashes(outages: [Outage]) -> List<(Duration, DispatcherId)> {
  var down_from = Map<DispatcherId, Duration>()
  for outage in reverse outages.sorted_by(outage => outage.start) {
    :dispatcher(id) = outage.node else continue
    if outage.end() >= (down_from.get(id) else eternity) { down_from[id] = outage.start }
  }

  down_from.map((id, at) => (at, id)).sorted()
}

// Goes on from --duration, and stops at the first event after which every job has ended, and is
// counted as finished or in doubt.
pub fn settle(edit world: Simulation, setup: Scenario, policy: Policy) {
  var drain = Drain(setup, policy)
  while world.meter.live_jobs > 0 { drain.step(edit world) }

  // Counting after each event would be slow, so this waits for one job at a time. Late news can
  // take an earlier job out of doubt meanwhile, so it then counts again.
  while not world.counts().are_settled() {
    for id in 0..world.dispatchers.size {
      for job in world.dispatchers[id].ledger.open.keys() {
        while world.dispatchers[id].ledger.open.get(job) is some(:waiting | :running) {
          drain.step(edit world)
        }
      }
    }
  }
}

// Decides which events a drain drops. Idle workers stop renewing their tokens once no job could use
// one, so waiting costs next to nothing.
type Drain {
  // A job that arrives or is refused is sent within its dispatcher's patience, and a round trip
  // later it has been refused again or never will be. One that a crash holds up for longer goes
  // blindly, since its dispatcher comes back with no tokens.
  longest_try: Duration,
  tokens_wanted_until: Duration,  // the end of the last try that can have begun
}

fn Drain.new(setup: Scenario, policy: Policy) -> Drain {
  longest_try = setup.dispatcher_config(policy).patience + setup.answer_time()
  Drain { longest_try, tokens_wanted_until: setup.duration + longest_try }
}

fn Drain.step(edit self, edit world: Simulation) {
  (at, event) = world.next_event(eternity) else fail OutOfTime {}
  match event {
    :arrival(_) => return
    :worker_timer(_, :wake) if at > @tokens_wanted_until => return
    :delivery(:to_dispatcher(_, :refuse(_))) => @tokens_wanted_until = at + @longest_try
    else => {}
  }

  world.apply(at, event)
}
