// Lays out the outcomes, with a column for each policy, or one policy's jobs as CSV.
import unicode { Align }
import ./journal { Journal, Record }
import ./scenario { Scenario }
import ./trial { Outcome }

type Table { outcomes: [Outcome], rows: List<List<Text>> = [] }

pub fn render(setup: Scenario, outcomes: [Outcome]) -> Text {
  var sheet = Table { outcomes }
  sheet.row("", run => run.policy.name)
  sheet.heading("Wait of the jobs that started")
  sheet.row("mean", run => milliseconds(run.waits?.mean))
  sheet.row("median", run => milliseconds(run.waits?.median))
  sheet.row("95th percentile", run => milliseconds(run.waits?.p95))
  sheet.row("99th percentile", run => milliseconds(run.waits?.p99))
  sheet.row("longest", run => milliseconds(run.waits?.longest))

  sheet.heading("Idleness, in worker-seconds")
  sheet.row("total", run => run.idleness.total.to_fixed(3).with_commas())
  sheet.row("unused while jobs waited", run => run.idleness.unused.to_fixed(3).with_commas())
  sheet.row("unused share", run => percentage(run.idleness.unused, run.idleness.total))

  sheet.heading("Jobs, as the dispatchers count them")
  sheet.count("accepted", run => run.jobs.accepted)
  sheet.count("waiting", run => run.jobs.waiting)
  sheet.count("running", run => run.jobs.running)
  sheet.count("finished", run => run.jobs.finished)
  sheet.count("in doubt", run => run.jobs.in_doubt)

  sheet.heading("Jobs, as the simulator saw them")
  sheet.count("queued while a worker was idle", run => run.tally.queued_beside_idle)
  sheet.count("lost in a crash or on the way", run => run.lost_jobs)
  sheet.count("turned away by a crashed dispatcher", run => run.tally.turned_away)

  sheet.heading("Placements")
  sheet.count("with a good token", run => run.tally.claims)
  sheet.count("refused for a void token", run => run.tally.refusals)
  sheet.count("blind", run => run.tally.blind_placements)

  sheet.heading("Network")
  sheet.count("tokens issued", run => run.network_tally.tokens_issued)
  sheet.count("tokens lent", run => run.network_tally.tokens_lent)
  sheet.count("tokens lost on the way", run => run.network_tally.tokens_lost)
  sheet.count("messages", run => run.network_tally.messages)

  alignments = List.filled_by(outcomes.size + 1, i => if i == 0 { Align.left } else { Align.right })
  "{title(setup)}\n\n{unicode.format_table(sheet.rows, alignments)}"
}

pub fn list_jobs(log: Journal) -> Text {
  var csv = "job,dispatcher,arrival_us,work_us,wait_us,worker,placement,fate,counted\n"
  for _, record in log.records { csv.add(csv_line(record)) }
  csv
}

fn csv_line(record: Record) -> Text {
  job = record.job
  arrival = "{job.id + 1},{job.dispatcher + 1},{job.arrival.micros()},{job.work.micros()}"
  start = record.start.map(at => "{at.wait.micros()},{at.worker + 1},{at.placement.name}") else ",,"
  ending = "{record.fate.name},{record.counted?.name else ""}".replace("_", " ")
  "{arrival},{start},{ending}\n"
}

fn title(setup: Scenario) -> Text {
  workers = setup.workers.with_noun("worker", "workers")
  dispatchers = setup.dispatchers.with_noun("dispatcher", "dispatchers")
  source = match setup.replay {
    some(file) => "replaying {file.text()}"
    none => "at {setup.load}% load with skew {setup.skew}"
  }

  "{workers} and {dispatchers} for {setup.duration}, {source} (seed {setup.seed})"
}

fn Table.heading(edit self, text: Str) { @rows.push([text]) }

fn Table.row(edit self, label: Str, cell: fn(Outcome) -> Text) {
  var row: List<Text> = ["  {label}"]
  for outcome in @outcomes { row.push(cell(outcome)) }
  @rows.push(row)
}

fn Table.count(edit self, label: Str, number: fn(Outcome) -> Int) {
  @row(label, outcome => number(outcome).with_commas())
}

fn milliseconds(wait: Duration?) -> Text {
  micros = wait?.micros() else return "-"
  "{(micros / 1000).with_commas()}.{(micros % 1000).zero_pad(3)}ms"
}

fn percentage(part: F64, whole: F64) -> Text {
  if whole == 0 { "-" } else { "{(100 * part / whole).to_fixed(1)}%" }
}
