import ./ledger { Counts }
import ./protocol { JobId }
import ./samples { job, token_of }

const config = Config { workers: 1, patience: 2s }

fn holding(tokens: [Token], settings: Config = config) -> Dispatcher {
  var dispatcher = Dispatcher(0, settings, random.new(1))
  for token in tokens { _ = dispatcher.handle(0s, :receive(:volunteer(token))) }
  dispatcher
}

// With this config, a blind job always goes to worker 0.
fn placement(id: JobId, token: Token?) -> Action {
  :send(:to_worker(token?.worker else 0, :assign(job(id), token)))
}

test "tokens are spent first, each once" {
  var dispatcher = holding([token_of(5)], Config { ..config, patience: 0s })
  expect dispatcher.handle(0s, :arrive(job(1))) == [placement(1, token_of(5))]
  expect dispatcher.handle(0s, :arrive(job(2))) == [placement(2, none)]
}

test "a token that comes in time goes to the job that has been held longest" {
  var dispatcher = holding([])
  expect dispatcher.handle(0s, :arrive(job(1))) == [:wake_at(2s)]
  expect dispatcher.handle(1s, :arrive(job(2))) == [:wake_at(3s)]
  expect dispatcher.handle(2s, :receive(:volunteer(token_of(5)))) == [placement(1, token_of(5))]
  expect dispatcher.handle(2s, :wake).is_empty()
  expect dispatcher.handle(3s, :wake) == [placement(2, none)]
}

test "an expired token isn't spent" {
  var dispatcher = holding([token_of(5, expires: 1s)])
  expect dispatcher.handle(1s, :arrive(job(1))) == [:wake_at(3s)]
}

test "a refused job gets the next token, and is counted once" {
  var dispatcher = holding([token_of(5, expires: 1m), token_of(6)])
  expect dispatcher.handle(0s, :arrive(job(1))) == [placement(1, token_of(6))]
  expect dispatcher.handle(0s, :receive(:refuse(job(1))))
    == [placement(1, token_of(5, expires: 1m))]
  expect dispatcher.ledger.counts() == Counts { accepted: 1, waiting: 1 }
  _ = dispatcher.handle(1s, :receive(:report(1, :finished)))
  expect dispatcher.ledger.counts() == Counts { accepted: 1, finished: 1 }
}
