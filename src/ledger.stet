// One dispatcher's account of the jobs that it has accepted, going by what it has heard.
import ./protocol { JobId, Progress }

pub type Status = waiting | running | in_doubt

// What a job's status becomes on this news, or none if it has finished. A job never goes from
// running back to waiting, so such news is old.
pub spec fn Status.after(self, progress: Progress) -> Status? {
  match progress {
    :waiting if self != :running => :waiting
    :waiting | :started => :running
    :finished => none
  }
}

pub data Counts {
  accepted: Int = 0,
  waiting: Int = 0,
  running: Int = 0,
  finished: Int = 0,
  in_doubt: Int = 0,
}

pub spec fn Counts.add_up(self) -> Bool { @accepted == @waiting + @running + @finished + @in_doubt }

pub fn Counts.are_settled(self) -> Bool { @waiting == 0 and @running == 0 }

pub type Ledger {
  pub readonly accepted: Int = 0,
  pub readonly finished: Int = 0,
  pub readonly open: Map<JobId, Status> = Map(),  // A finished job is counted, and forgotten.
}
  claim @accepted == @finished + @open.size

pub fn Ledger.new() -> Ledger { Ledger {} }

pub fn Ledger.accept(edit self, id: JobId) {
  require not @open.has(id)
  claim @accepted == old @accepted + 1 and @open.get(id) == :waiting
  claim every other: JobId { other == id or @open.get(other) == (old @open).get(other) }

  @accepted += 1
  @open[id] = :waiting
}

// News can come late, twice or out of order.
pub fn Ledger.hear(edit self, id: JobId, progress: Progress) {
  // A job leaves the ledger only by finishing, which counts once.
  claim @open.has(id) == ((old @open).has(id) and progress != :finished)
  claim @accepted == old @accepted and @open.get(id) != :in_doubt
  claim if (old @open).get(id) is some(status) { @open.get(id) == status.after(progress) }
  claim every other: JobId { other == id or @open.get(other) == (old @open).get(other) }

  status = @open.get(id) else return
  match progress {
    :waiting => if status != :running { @open[id] = :waiting }
    :started => @open[id] = :running
    :finished => {
      _ = @open.swap_remove(id)
      @finished += 1
    }
  }
}

pub fn Ledger.doubt(edit self, id: JobId) {
  require @open.has(id)
  claim @accepted == old @accepted and @open.get(id) == :in_doubt
  claim every other: JobId { other == id or @open.get(other) == (old @open).get(other) }

  @open[id] = :in_doubt
}

pub fn Ledger.counts(self) -> Counts {
  // Every accepted job is counted as waiting, running, finished or in doubt.
  claim result.accepted == @accepted and result.add_up()
  claim result.finished == @finished
    and result.waiting == @open.values().count_of(:waiting)
    and result.running == @open.values().count_of(:running)
    and result.in_doubt == @open.values().count_of(:in_doubt)

  statuses = @open.values()
  Counts {
    accepted: @accepted,
    waiting: statuses.count(status => status == :waiting),
    running: statuses.count(status => status == :running),
    finished: @finished,
    in_doubt: statuses.count(status => status == :in_doubt),
  }
}

pub fn total(parts: [Counts]) -> Counts {
  claim if parts.all(part => part.add_up()) { result.add_up() }

  Counts {
    accepted: parts.sum(part => part.accepted),
    waiting: parts.sum(part => part.waiting),
    running: parts.sum(part => part.running),
    finished: parts.sum(part => part.finished),
    in_doubt: parts.sum(part => part.in_doubt),
  }
}
