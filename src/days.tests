// Builds the replays that the simulator's tests use.
import ./protocol { Node }
import ./replay { Replay }
import ./scenario { Scenario }
import ./setups { Few }

pub fn replay_of(text: Str, setup: Scenario) -> Replay {
  replay.parse(text, replay.Cluster { workers: setup.workers, dispatchers: setup.dispatchers })
}

// A replay with no job is refused, so this adds one that's too late to happen in any of the tests.
pub fn padded_replay_of(text: Str, setup: Scenario) -> Replay {
  replay_of("{text}\njob 1h 1 1s", setup)
}

// Generated times are on a coarse grid, so that many coincide, and some are at or past the end of a
// storm.
pub type Tick = Int where 0 <= it <= 9
pub const tick = 250ms

// A line of a replay.
pub type Entry =
  | job(at: Tick, dispatcher: Few, work: Few)
  | crash(at: Tick, is_worker: Bool, node: Few, extra_length: Few)

fn Entry.line(self, setup: Scenario) -> Text {
  match self {
    :job(at, dispatcher, work) =>
      "job {tick * at} {dispatcher % setup.dispatchers + 1} {tick * work}"
    :crash(at, is_worker, node, extra_length) => {
      (kind, count) = if is_worker {
        ("worker", setup.workers)
      } else {
        ("dispatcher", setup.dispatchers)
      }

      "crash {tick * at} {kind} {node % count + 1} {tick * (1 + extra_length)}"
    }
  }
}

pub fn lines_of(entries: [Entry], setup: Scenario) -> Text {
  entries.map(entry => "{entry.line(setup)}\n").join("")
}

pub fn day_of(entries: [Entry], setup: Scenario) -> Replay {
  padded_replay_of(lines_of(entries, setup), setup)
}

// Whether the lines say that the node is down at that tick.
pub fn is_down(entries: [Entry], setup: Scenario, node: Node, now: Int) -> Bool {
  entries.any(entry => {
    :crash(at, is_worker, number, extra_length) = entry else return false
    crashed: Node = if is_worker {
      :worker(number % setup.workers)
    } else {
      :dispatcher(number % setup.dispatchers)
    }

    crashed == node and tick * at < setup.duration and at <= now <= at + extra_length
  })
}
