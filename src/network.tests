import ./samples { job, token_of }

fn trips(config: Config, message: Message) -> List<Trip> {
  var network = Network(config, random.new(1))
  List.filled_by(10_000, _ => network.carry(message))
}

const faulty = Config { latency: 1ms, token_loss: 20, token_duplicates: 50, job_loss: 5 }

test "tokens are lost and duplicated at the given rates" {
  seen = trips(faulty, :to_dispatcher(0, each(:volunteer(token_of(1)), :borrow(1, 1), :lend([]))))
  expect 1850 < seen.count(trip => trip is :lost) < 2150
  expect 3850 < seen.count(trip => trip is :twice(_, _)) < 4150
}

test "jobs are lost at their own rate, and never duplicated" {
  message: Message = each(:to_worker(0, :assign(job(1), none)), :to_dispatcher(0, :refuse(job(1))))
  seen = trips(faulty, message)
  expect 400 < seen.count(trip => trip is :lost) < 600
  expect not seen.any(trip => trip is :twice(_, _))
}

test "so are the messages about jobs" {
  message: Message = each(:to_worker(0, :inquire(1, 0)), :to_dispatcher(0, :report(1, :finished)))
  seen = trips(faulty, message)
  expect 400 < seen.count(trip => trip is :lost) < 600
  expect not seen.any(trip => trip is :twice(_, _))
}

test "each copy of a duplicate has a delay of its own, in the usual range" {
  config = Config { latency: 10us, token_duplicates: 100 }
  seen = trips(config, :to_dispatcher(0, :volunteer(token_of(1))))
  expect Set.of(seen).size == 11 * 11
  expect seen.all(trip => trip is :twice(a, b) and 5us <= min(a, b) and max(a, b) <= 15us)
}

test "delays range from half the latency to one and a half times it" {
  seen = trips(Config { latency: 10us }, :to_worker(0, :inquire(1, 0)))
  delays = seen.filter_map(trip => if trip is :once(delay) { delay } else { none })
  expect delays.size == seen.size and delays.min() == 5us and delays.max() == 15us
}
