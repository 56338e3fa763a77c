// A log of jobs and crashes, to be simulated in place of drawn ones.
import cli
import time
import ./clock { eternity }
import ./protocol { Job, Node }

pub data Outage { node: Node, start: Duration, length: Duration }

pub fn Outage.end(self) -> Duration { @start + @length }

pub type Replay {
  // These are in order of arrival, each with its line's index as its id.
  pub readonly jobs: List<Job>,
  // These are in order of node, and one node's are in the file's order.
  pub readonly outages: List<Outage>,
}

pub data Cluster { workers: Size, dispatchers: Size }

pub table Problem | message: LogLine {
  malformed       | "expected `job AT DISPATCHER WORK` or `crash AT worker|dispatcher N LENGTH`"
  bad_time        | "expected a time in whole microseconds that isn't negative, such as 250ms"
  empty_outage    | "an outage must be longer than zero"
  bad_worker      | "expected a worker from 1 to --workers"
  bad_dispatcher  | "expected a dispatcher from 1 to --dispatchers"
  late_start      | "the earliest job must be under 365 days: times count from the start of the run"
}

pub type Invalid = bad_line(number: Int, problem: Problem) | no_jobs

// A log that starts this late most likely has Unix times.
const too_late_to_start = 24h * 365

type Line = job(Job) | crash(Outage) | skipped

pub spec fn Cluster.has(self, node: Node) -> Bool {
  match node {
    :worker(id) => id < @workers
    :dispatcher(id) => id < @dispatchers
  }
}

pub fn parse(contents: [u8], cluster: Cluster) -> Replay {
  // No file can name a node that isn't there, or make time run backward.
  claim if succeeds {
    every job in result.jobs {
      cluster.has(:dispatcher(job.dispatcher)) and job.arrival >= 0s and job.work >= 0s
    }
  }

  claim if succeeds {
    every outage in result.outages {
      cluster.has(outage.node) and outage.start >= 0s and outage.length > 0s
    }
  }

  // Nor can it keep a run waiting 365 days for its first job.
  claim if succeeds { result.jobs.any(job => job.arrival < 24h * 365) }

  var jobs = List<Job>(), outages = List<Outage>(), index = 0
  for line in (contents.strip_prefix("\u{feff}") else contents).split('\n') {
    invariant every outage in outages {
      cluster.has(outage.node) and outage.start >= 0s and outage.length > 0s
    }

    parsed = parse_line(line.strip_suffix("\r") else line, index, cluster) catch problem {
      fail Invalid.bad_line(index + 1, problem)
    }

    match parsed {
      :job(job) => jobs.push(job)
      :crash(outage) => outages.push(outage)
      :skipped => {}
    }

    index += 1
  }

  if jobs.is_empty() { fail Invalid.no_jobs }
  jobs.sort_by_int(job => job.arrival.micros())
  if jobs[0].arrival >= too_late_to_start { fail Invalid.bad_line(jobs[0].id + 1, :late_start) }

  // Nodes that crash or recover in the same microsecond do so in this list's order, which can
  // change how chance falls. Sorting keeps the order of the file's lines out of that. One node's
  // outages need no order, since two of its crashes in a tie are the same event, as are two
  // recoveries.
  outages.sort_by(outage => match outage.node {
    :worker(id) => (0, id)
    :dispatcher(id) => (1, id)
  })

  Replay { jobs, outages }
}

// Rounded down, and at least 1us.
pub fn Replay.mean_work(self) -> Duration {
  total_micros = @jobs.sum(job => i128(job.work.micros()))
  max(1us * Int(total_micros / @jobs.size), 1us)
}

// The first whole second after every job's arrival and every outage's start.
pub fn Replay.duration(self) -> Duration {
  // It cuts off no line, short of the end of time.
  claim every job in @jobs { job.arrival < result or result == eternity }
  claim every outage in @outages { outage.start < result or result == eternity }

  var latest = 0s
  for job in @jobs { latest = max(latest, job.arrival) }
  for outage in @outages { latest = max(latest, outage.start) }
  latest.round_down(1s) + 1s
}

// The outages that happen in a run of this length.
pub fn Replay.outages_before(self, end: Duration) -> List<Outage> {
  @outages.filter(outage => outage.start < end)
}

const blanks = ascii_set(" \t")

fn parse_line(line: [u8], index: Size, cluster: Cluster) -> Line {
  words = line.split_in(blanks).filter(word => not word.is_empty())
  if words.is_empty() or words[0].starts_with("#") { return :skipped }
  match words {
    ["job", at, dispatcher, work] => :job(Job {
      id: index,
      arrival: parse_time(at) else fail Problem.bad_time,
      dispatcher: parse_node(dispatcher, cluster.dispatchers) else fail Problem.bad_dispatcher,
      work: parse_time(work) else fail Problem.bad_time,
    })
    ["crash", at, kind, number, downtime] => {
      start = parse_time(at) else fail Problem.bad_time
      node: Node = match kind {
        "worker" => :worker(parse_node(number, cluster.workers) else fail Problem.bad_worker)
        "dispatcher" =>
          :dispatcher(parse_node(number, cluster.dispatchers) else fail Problem.bad_dispatcher)
        else => fail Problem.malformed
      }

      length = parse_time(downtime) else fail Problem.bad_time
      if length == 0s { fail Problem.empty_outage }
      :crash(Outage { node, start, length })
    }
    else => fail Problem.malformed
  }
}

// The file counts nodes from 1, and ids count from 0.
fn parse_node(word: [u8], count: Size) -> Size? {
  number = try word.parse_digits(10)
  if 1 <= number <= count { Int(number) - 1 } else { none }
}

data TimeOption { time: Duration }
TimeOption is cli.Cli {}

// An option refuses a time that's finer than a microsecond, where `parse_duration` rounds it. But
// reading an option is 25 times slower, so that's kept for the words where the two could differ.
fn parse_time(word: [u8]) -> Duration? {
  text = try word.utf8()
  parsed = if is_plainly_whole(text) {
    try time.parse_duration(text)
  } else {
    (cli.parse<TimeOption>("", ["--time={text}"]) catch _ { return none }).time
  }

  if parsed >= 0s { parsed } else { none }
}

const number_characters = ascii_set("0123456789.")

// Whether it has one common unit, and too few decimals to split a microsecond.
fn is_plainly_whole(text: Str) -> Bool {
  unit_at = text.skip(0, number_characters)
  decimals = text[..unit_at].cut('.').1?.size else 0
  match text[unit_at..] {
    "us" => decimals == 0
    "ms" => decimals <= 3
    "s" | "m" | "h" => decimals <= 6
    else => false
  }
}
