test "each job is counted under its status" {
  var ledger = Ledger()
  for id in 0..10 { ledger.accept(id) }
  for id in 1..3 { ledger.hear(id, :started) }
  for id in 3..6 { ledger.hear(id, :finished) }
  for id in 6..10 { ledger.doubt(id) }
  expect ledger.counts()
    == Counts { accepted: 10, waiting: 1, running: 2, finished: 3, in_doubt: 4 }
}

test "old news doesn't set a job back, or finish it twice" {
  var ledger = Ledger()
  ledger.accept(1)
  ledger.hear(1, :started)
  ledger.hear(1, :waiting)
  expect ledger.counts() == Counts { accepted: 1, running: 1 }
  ledger.hear(1, :finished)
  ledger.hear(1, each(Progress.all))
  expect ledger.counts() == Counts { accepted: 1, finished: 1 }
}

test "any news settles a doubt" {
  var ledger = Ledger()
  for id, progress in Progress.all {
    ledger.accept(id)
    ledger.doubt(id)
    ledger.hear(id, progress)
  }

  expect ledger.counts() == Counts { accepted: 3, waiting: 1, running: 1, finished: 1 }
}
