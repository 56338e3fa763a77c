// What became of each job. It grows with every job, so it's only kept for --jobs.
import ./protocol { Job, JobId }
import ./token { WorkerId }

pub type Placement = token | blind
pub data Start { wait: Duration, worker: WorkerId, placement: Placement }

pub type Fate = waiting | running | finished | lost | turned_away
pub type Verdict = waiting | running | finished | in_doubt

pub data Record {
  job: Job,
  fate: Fate,  // what really became of it
  start: Start? = none,
  counted: Verdict? = none,  // what its dispatcher says, if it accepted the job
}

pub type Journal {
  pub readonly records: Map<JobId, Record> = Map(),  // in order of arrival
}

pub fn Journal.new() -> Journal { Journal {} }

pub fn Journal.arrive(edit self, job: Job, is_accepted: Bool) {
  require not @records.has(job.id)

  @records[job.id] = Record { job, fate: if is_accepted { :waiting } else { :turned_away } }
}

pub fn Journal.start(edit self, id: JobId, start: Start) {
  edit record = @records[id]
  record.fate = :running
  record.start = start
}

pub fn Journal.finish(edit self, id: JobId) { @records[id].fate = :finished }

pub fn Journal.lose(edit self, id: JobId) { @records[id].fate = :lost }

// Notes what is said of each accepted job.
pub fn Journal.close(edit self, verdict_on: fn(Job) -> Verdict) {
  for _, edit record in @records {
    if record.fate != :turned_away { record.counted = verdict_on(record.job) }
  }
}
