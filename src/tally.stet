// The simulator's counts of what happens. They're in two parts, since a report's Network rows stop
// at --duration, and its other counts cover a drain too.
import ./protocol { Message }

// What happened to jobs.
pub data Tally {
  turned_away: Int = 0,
  claims: Int = 0,
  refusals: Int = 0,
  blind_placements: Int = 0,
  queued_beside_idle: Int = 0,
}

pub fn Tally.count_sent(edit self, message: Message) {
  match message {
    :to_worker(_, :assign(_, none)) => @blind_placements += 1
    :to_dispatcher(_, :refuse(_)) => @refusals += 1
    else => {}
  }
}

// What the network carried.
pub data NetworkTally {
  tokens_issued: Int = 0,
  tokens_lent: Int = 0,
  tokens_lost: Int = 0,
  messages: Int = 0,
}

pub fn NetworkTally.count_sent(edit self, message: Message) {
  @messages += 1
  match message {
    :to_dispatcher(_, :volunteer(_)) => @tokens_issued += 1
    :to_dispatcher(_, :lend(tokens)) => @tokens_lent += tokens.size
    else => {}
  }
}

pub fn NetworkTally.count_lost(edit self, message: Message) {
  match message {
    :to_dispatcher(_, :volunteer(_)) => @tokens_lost += 1
    :to_dispatcher(_, :lend(tokens)) => @tokens_lost += tokens.size
    else => {}
  }
}
