const cluster = Cluster { workers: 3, dispatchers: 2 }

fn read(text: Str) -> Replay { parse(text, cluster) }

fn rejection(text: Str) -> Invalid? {
  _ = read(text) catch invalid { return invalid }
  none
}

test "jobs are put in order of arrival, and ties stay in the file's order" {
  expect read("job 2s 1 5ms\n# job 0s 1 1s\n\njob 1s 2 0s\njob 1000ms 1 1us\n").jobs == [
    Job { id: 3, dispatcher: 1, arrival: 1s, work: 0s },
    Job { id: 4, dispatcher: 0, arrival: 1s, work: 1us },
    Job { id: 0, dispatcher: 0, arrival: 2s, work: 5ms },
  ]
}

test "blanks, line endings, a byte-order mark and what comments hold make no difference" {
  plain = read("#\n\njob 0 2 1s\ncrash 1s worker 3 2s\n")
  expect plain.outages == [Outage { node: :worker(2), start: 1s, length: 2s }]
  expect read("\u{feff} \t#x y\r\n \t\r\n\tjob \t0s  2 1s \r\ncrash\t1s\tworker\t3\t2s") == plain
  expect parse(concat(["#", [0xff], "\n\njob 0 2 1s\ncrash 1s worker 3 2s"]), cluster) == plain
}

test "the first bad line is named, counting every line" {
  (line, problem) = each(
    ("task 1s 1 1s", Problem.malformed),
    ("Job 1s 1 1s", :malformed),
    ("job 1s 1", :malformed),
    ("job 1s 1 1s # late", :malformed),
    ("job\r1s 1 1s", :malformed),
    ("crash 1s worker 1", :malformed),
    ("crash 1s worker 1 1s 1s", :malformed),
    ("crash 1s router 1 1s", :malformed),
    ("job 5 1 1s", :bad_time),
    ("job -1us 1 1s", :bad_time),
    ("job 1s 1 -1s", :bad_time),
    ("job 1.5us 1 1s", :bad_time),
    ("job 1s 1 40000y", :bad_time),
    ("crash -1s worker 1 1s", :bad_time),
    ("crash 1s worker 1 -1s", :bad_time),
    ("crash 1s dispatcher 1 0s", :empty_outage),
    ("job 1s 0 1s", :bad_dispatcher),
    ("job 1s 3 1s", :bad_dispatcher),
    ("job 1s 99999999999999999999 1s", :bad_dispatcher),
    ("crash 1s dispatcher 3 1s", :bad_dispatcher),
    ("crash 1s worker 0 1s", :bad_worker),
    ("crash 1s worker 4 1s", :bad_worker),
    ("crash 1s worker one 1s", :bad_worker),
  )
  expect rejection("# Tuesday\r\njob 1s 2 10ms\n\n{line}\nnonsense\n") == :bad_line(4, problem)
}

expect parse(concat(["job 1s 1 1", [0xff], "s"]), cluster) fails :bad_line(1, :bad_time)
expect read(each("", "# job 1s 1 1s\n", "crash 1s worker 1 1s\n")) fails :no_jobs

test "a replay is refused just if its earliest job is at 365 days or later" {
  times = ["31535999999999us", "365d", "8760h", "1700000000s"]
  (first, second, third) = (each(0..4), each(0..4), each(0..4))
  day = "crash 0s worker 1 1s\njob {times[first]} 1 1s\n\njob {times[second]} 2 1s\n"
    + "job {times[third]} 1 1s"

  // The middle two times are the same, and a tie goes to the first line.
  ranks = [first, second, third].map(choice => [0, 1, 1, 2][choice])
  earliest = ranks.min() else panic("there are three")
  line = if ranks[0] == earliest { 2 } else if ranks[1] == earliest { 4 } else { 5 }
  expect rejection(day) == if earliest == 0 { none } else { :bad_line(line, :late_start) }
  expect rejection("{day}\nnonsense") == :bad_line(6, :malformed)
}

test "a time is read just as an option's is" {
  whole = each("", "0", "12", "-1", "+1", "1h2", "999999999999")
  fraction = each("", ".", ".0", ".5", ".125", ".0625", ".000001", ".0000001", ".1000000", ".1.2")
  unit = each("", "ns", "us", "µs", "ms", "s", "m", "h", "d", "sec", "S")
  word = "{whole}{fraction}{unit}"
  option: Duration? = cli.parse<TimeOption>("", ["--time={word}"]).time catch _ { none }
  expect parse_time(word) == if option is some(length) and length >= 0s { length } else { none }
}

test "the mean work is rounded down, and is at least 1us" {
  expect read("job 0s 1 1us\njob 0s 1 4us").mean_work() == 2us
  expect read("job 0s 1 0s\njob 0s 1 1us").mean_work() == 1us
  expect read("job 0s 1 300000000h\n".repeat(20)).mean_work() == 300_000_000h
}

test "the duration is the first whole second after the latest line's time" {
  expect read("job 0s 1 1h").duration() == 1s
  expect read("job 1999999us 1 1s\njob 0s 1 1s").duration() == 2s
  expect read("job 2s 1 1s").duration() == 3s
  expect read("crash 4.5s worker 1 1h\ncrash 1s worker 2 1s\njob 2s 1 1s").duration() == 5s
}
