fn avoiding(workers: [WorkerId]) -> Avoidance {
  var avoidance = Avoidance()
  for worker in workers { avoidance.start(worker, 1s) }
  avoidance
}

test "a worker is avoided until exactly its latest end" {
  var avoidance = avoiding([4, 7])
  avoidance.start(4, 2s)
  expect avoidance.next_end() == 1s and avoidance.pop_ended(1s - 1us) is none
  expect avoidance.pop_ended(1s) == 7 and avoidance.pop_ended(1s) is none
  expect avoidance.has(4) and not avoidance.has(7) and avoidance.next_end() == 2s
  expect avoidance.pop_ended(2s) == 4 and avoidance.next_end() is none
}

type Few = Int where 0 <= it <= 7

test "each worker that isn't avoided has one rank" (starts: List<(Few, Few)>, now: Few) {
  var avoidance = Avoidance(), ends = [0; 8]
  for (worker, end) in starts {
    avoidance.start(worker, 1s * end)
    ends[worker] = end
  }

  while avoidance.pop_ended(1s * now) is not none {}
  others = List.filled_by(8, worker => Int(worker)).filter(worker => ends[worker] <= now)
  expect List.filled_by(others.size, rank => Int(avoidance.other_at(rank))) == others
  expect avoidance.has_all(8) == others.is_empty()
}

test "a pick is even among the other workers" {
  var rng = random.new(1)
  avoidance = avoiding([3, 0, 5, 3])
  picks = List.filled_by(900, _ => avoidance.pick(6, edit rng))
  expect Set.of(picks).keys().sorted() == [1, 2, 4]
  for worker in [1, 2, 4] { expect 250 < picks.count(pick => pick == worker) < 350 }
}

test "if no worker is avoided, or all are, a pick is a plain draw" {
  avoidance = each(avoiding([]), avoiding([0, 1, 2]))
  var rng = random.new(1), plain = random.new(1)
  for _ in 0..20 { expect avoidance.pick(3, edit rng) == plain.below(3) }
}
