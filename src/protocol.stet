// What workers and dispatchers say to each other.
//
// Any message may be lost, late or overtaken. One that carries a job must not be delivered twice,
// since whoever holds that message holds the job.
import ./token { Token, WorkerId }

pub type DispatcherId = Size
pub type JobId = Size
pub type Node = worker(WorkerId) | dispatcher(DispatcherId)

pub data Job {
  id: JobId,
  dispatcher: DispatcherId,  // the one that it arrives at, which answers for it
  arrival: Duration,
  work: Duration,  // how long it takes to run, which no node looks at
}

pub type Progress = waiting | started | finished

pub type ToWorker =
  | assign(job: Job, token: Token?)           // With no token, the placement is blind.
  | inquire(job: JobId, asker: DispatcherId)  // A worker that doesn't have the job says nothing.

pub type ToDispatcher =
  | volunteer(Token)
  | borrow(borrower: DispatcherId, recent_jobs: Size)
  | lend(List<Token>)
  | refuse(Job)  // Its token was void.
  | report(JobId, Progress)

pub type Message = to_worker(WorkerId, ToWorker) | to_dispatcher(DispatcherId, ToDispatcher)

// The job that would be lost with this message.
pub fn Message.job(self) -> Job? {
  match self {
    :to_worker(_, :assign(job, _)) | :to_dispatcher(_, :refuse(job)) => job
    else => none
  }
}
