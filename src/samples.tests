// Values that several modules' tests use.
import ./protocol { Job, JobId }
import ./token { Number, Token, WorkerId }

pub fn job(id: JobId) -> Job { Job { id, dispatcher: 0, arrival: 0s, work: 1s } }

pub fn token_of(worker: WorkerId, serial: Int = 1, expires: Duration = 1h) -> Token {
  Token { worker, number: Number { boot: 1, serial }, expires }
}
