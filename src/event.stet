// What can happen in a simulation.
import ./dispatcher
import ./protocol { DispatcherId, Job, Message, Node }
import ./token { WorkerId }
import ./worker

pub type Event =
  | arrival(Job)
  | delivery(Message)
  | worker_timer(WorkerId, worker.Event)
  | dispatcher_timer(DispatcherId, dispatcher.Event)
  | crash(Node)
  | recovery(Node)

// The node that set this timer, if it can be canceled. A node's crash does that, and so does a
// worker's next `wake_at`.
pub fn timer_owner(event: Event) -> Node? {
  match event {
    :worker_timer(id, :wake) => :worker(id)
    :dispatcher_timer(id, _) => :dispatcher(id)
    else => none
  }
}
