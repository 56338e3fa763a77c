import ./ledger { Counts }
import ./protocol { JobId }
import ./samples { job, token_of }

const config = Config {
  workers: 1,
  dispatchers: 4,
  patience: 2s,
  peers_to_ask: 0,
  traffic_window: 10s,
}

fn holding(tokens: [Token], settings: Config = config) -> Dispatcher {
  var dispatcher = Dispatcher(0, settings, random.new(1))
  for token in tokens { _ = dispatcher.handle(0s, :receive(:volunteer(token))) }
  dispatcher
}

// With this config, a blind job always goes to worker 0.
fn placement(id: JobId, token: Token?) -> Action {
  :send(:to_worker(token?.worker else 0, :assign(job(id), token)))
}

test "tokens are spent first, each once" {
  var dispatcher = holding([token_of(5)], Config { ..config, patience: 0s })
  expect dispatcher.handle(0s, :arrive(job(1))) == [placement(1, token_of(5))]
  expect dispatcher.handle(0s, :arrive(job(2))) == [placement(2, none)]
}

test "a token that comes in time goes to the job that has been held longest" {
  var dispatcher = holding([])
  expect dispatcher.handle(0s, :arrive(job(1))) == [:wake_at(2s)]
  expect dispatcher.handle(1s, :arrive(job(2))) == [:wake_at(3s)]
  expect dispatcher.handle(2s, :receive(:volunteer(token_of(5)))) == [placement(1, token_of(5))]
  expect dispatcher.handle(2s, :wake).is_empty()
  expect dispatcher.handle(3s, :wake) == [placement(2, none)]
}

test "an expired token isn't spent" {
  var dispatcher = holding([token_of(5, expires: 1s)])
  expect dispatcher.handle(1s, :arrive(job(1))) == [:wake_at(3s)]
}

test "a refused job gets the next token, and is counted once" {
  var dispatcher = holding([token_of(5, expires: 1m), token_of(6)])
  expect dispatcher.handle(0s, :arrive(job(1))) == [placement(1, token_of(6))]
  expect dispatcher.handle(0s, :receive(:refuse(job(1))))
    == [placement(1, token_of(5, expires: 1m))]
  expect dispatcher.ledger.counts() == Counts { accepted: 1, waiting: 1 }
  _ = dispatcher.handle(1s, :receive(:report(1, :finished)))
  expect dispatcher.ledger.counts() == Counts { accepted: 1, finished: 1 }
}

fn requests_in(actions: [Action]) -> List<(DispatcherId, Size)> {
  actions.filter_map(action => {
    :send(:to_dispatcher(peer, :borrow(0, traffic))) = action else return none
    (peer, traffic)
  })
}

test "a job that finds no token asks each peer at most once, and never its own dispatcher" {
  var dispatcher = holding([token_of(5)], Config { ..config, peers_to_ask: each(3, 99) })
  expect requests_in(dispatcher.handle(0s, :arrive(job(1)))).is_empty()
  expect requests_in(dispatcher.handle(0s, :arrive(job(2)))).sorted() == [(1, 2), (2, 2), (3, 2)]
}

test "a lone dispatcher has nobody to ask" {
  var dispatcher = holding([], Config { ..config, dispatchers: 1, peers_to_ask: 2 })
  expect dispatcher.handle(0s, :arrive(job(1))) == [:wake_at(2s)]
}

test "a quieter peer lends half of its tokens, down to the last" {
  var lender = holding([token_of(1), token_of(2), token_of(3), token_of(4, expires: 1s)])
  request: Event = :receive(:borrow(2, 1))
  expect lender.handle(1s, request) == [:send(:to_dispatcher(2, :lend([token_of(3), token_of(2)])))]
  expect lender.handle(1s, request) == [:send(:to_dispatcher(2, :lend([token_of(1)])))]
  expect lender.handle(1s, request).is_empty()
}

test "a peer that's just as busy lends nothing, until its traffic dies down" {
  var lender = holding([token_of(1), token_of(2)])
  _ = lender.handle(0s, :arrive(job(1)))
  request: Event = :receive(:borrow(2, 1))
  expect lender.handle(9s, request).is_empty()
  expect lender.handle(10s, request) == [:send(:to_dispatcher(2, :lend([token_of(1)])))]
}

test "a loan serves the held jobs, and the rest is kept for later" {
  var dispatcher = holding([])
  _ = dispatcher.handle(0s, :arrive(job(1)))
  expect dispatcher.handle(1s, :receive(:lend([token_of(5), token_of(6)])))
    == [placement(1, token_of(6))]
  expect dispatcher.handle(1s, :arrive(job(2))) == [placement(2, token_of(5))]
}
