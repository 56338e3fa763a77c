// What a run starts with: a source of jobs, and an agenda of the workers' first boots and every
// outage. These are either replayed or drawn.
//
// Events of the same microsecond happen in the order that they were added to the agenda, and the
// two kinds of opening add them in different orders. Changing either would change a run's answers.
import random { Rng }
import ./agenda { Agenda }
import ./event { Event, timer_owner }
import ./protocol { Job, Node }
import ./replay { Outage, Replay }
import ./scenario { Scenario }
import ./traffic { Traffic }

pub type Arrivals = drawn(Traffic) | replayed(Deque<Job>)

pub fn Arrivals.next_job(edit self) -> Job? {
  match edit self {
    :drawn(traffic) => traffic.next_job()
    :replayed(jobs) => jobs.pop_front()
  }
}

pub data Opening { arrivals: Arrivals, agenda: Agenda<Event, Node> = Agenda(timer_owner) }

// In a tie, crashes come first, then recoveries, and then the first boots. So outages that touch
// make one, and a worker that crashes at 0s doesn't boot until it comes back.
pub fn replayed(setup: Scenario, day: Replay) -> Opening {
  var opening = Opening { arrivals: :replayed(Deque.of(day.jobs)) }
  outages = day.outages_before(setup.duration)
  for outage in outages { opening.add_crash(outage) }
  for outage in outages { opening.add_recovery(outage) }
  opening.add_boots(setup.workers)
  opening
}

// In a tie, the first boots come first, and then the outages in the order that they were drawn. So
// outages that only touch may stay two, and a worker that crashes at 0s has booted already.
pub fn drawn(setup: Scenario, traffic_rng: Rng, edit crash_rng: Rng) -> Opening {
  var opening = Opening { arrivals: :drawn(Traffic(setup.traffic_config(), traffic_rng)) }
  opening.add_boots(setup.workers)
  for node in draw_crashing_nodes(setup, edit crash_rng) {
    start = 1us * crash_rng.below(setup.duration.micros())
    outage = Outage { node, start, length: setup.downtime }
    opening.add_crash(outage)
    opening.add_recovery(outage)
  }

  opening
}

// A node is listed once for each of its crashes.
fn draw_crashing_nodes(setup: Scenario, edit rng: Rng) -> List<Node> {
  workers = List.filled_by(setup.worker_restarts, _ => Node.worker(rng.below(setup.workers)))
  dispatchers =
    List.filled_by(setup.dispatcher_restarts, _ => Node.dispatcher(rng.below(setup.dispatchers)))
  workers + dispatchers
}

fn Opening.add_boots(edit self, workers: Size) {
  for id in 0..workers { @agenda.add(0s, :worker_timer(id, :boot)) }
}

fn Opening.add_crash(edit self, outage: Outage) { @agenda.add(outage.start, :crash(outage.node)) }

fn Opening.add_recovery(edit self, outage: Outage) {
  @agenda.add(outage.end(), :recovery(outage.node))
}
