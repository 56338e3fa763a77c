// When a dispatcher asks after the jobs that it has sent out, and when it starts to doubt them.
// It asks less often as a job ages, so that a long backlog doesn't flood the network.
import ./protocol { JobId }
import ./token { WorkerId }

pub data Timing {
  first_inquiry: Duration,  // after a job is sent
  answer_time: Duration,
}

type Phase = resting | asked | answered
data Sent { worker: WorkerId, at: Duration, due: Duration, phase: Phase }

pub type Step = ask(WorkerId) | doubt(WorkerId) | rest
pub data Check { step: Step, next: Duration }

pub type FollowUps { timing: Timing, jobs: Map<JobId, Sent> = Map() }

pub fn FollowUps.new(timing: Timing) -> FollowUps { FollowUps { timing } }

pub spec fn FollowUps.worker_of(self, id: JobId) -> WorkerId? { @jobs.get(id)?.worker }

// Returns when to check on the job.
pub fn FollowUps.start(edit self, now: Duration, id: JobId, worker: WorkerId) -> Duration {
  due = now + @timing.first_inquiry
  @jobs[id] = Sent { worker, at: now, due, phase: :resting }
  due
}

pub fn FollowUps.stop(edit self, id: JobId) { _ = @jobs.swap_remove(id) }

pub fn FollowUps.hear(edit self, id: JobId) {
  edit sent = @jobs.get(id) else return
  if sent.phase == :asked { sent.phase = :answered }
}

// Returns none if no check is due, so a timer that's left from a job that has finished or been
// refused does no harm. A crash cancels every timer, which `hasten_all` makes up for.
pub fn FollowUps.check(edit self, now: Duration, id: JobId) -> Check? {
  edit sent = @jobs.get(id) else return none
  if now < sent.due { return none }
  if sent.phase == :resting {
    sent.phase = :asked
    sent.due = now + @timing.answer_time
    return Check { step: :ask(sent.worker), next: sent.due }
  }

  step: Step = if sent.phase == :answered { :rest } else { :doubt(sent.worker) }
  age = now - sent.at
  sent.phase = :resting
  sent.due = now + age
  Check { step, next: sent.due }
}

// Makes an inquiry due now for every job, and returns them all.
pub fn FollowUps.hasten_all(edit self, now: Duration) -> List<JobId> {
  for _, edit sent in @jobs {
    sent.phase = :resting
    sent.due = now
  }

  @jobs.keys()
}
