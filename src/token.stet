// Tokens, with which workers announce that they are idle, and the rules for honoring them.

pub type WorkerId = Size

// A worker saves only how often it has booted, so issuing a token needs no write to its disk.
pub data Number { boot: Int, serial: Int }

pub fn Number.is_newer_than(self, other: Number) -> Bool {
  @boot > other.boot or (@boot == other.boot and @serial > other.serial)
}

// The claims about tokens lean on `is_newer_than`, so this shows that it puts all numbers in one
// order. Issuer.issue shows that this is the order in which they were issued.
pub proof fn numbers_are_ordered(a: Number, b: Number, c: Number) {
  claim (a != b) == (a.is_newer_than(b) or b.is_newer_than(a))
  claim not (a.is_newer_than(b) and b.is_newer_than(a))
  claim if a.is_newer_than(b) and b.is_newer_than(c) { a.is_newer_than(c) }
}

// `expires` is when the worker will replace the token if it's still idle. That only spares
// dispatchers a wasted trip: whether a token is good depends on its number, and on no clock.
pub data Token { worker: WorkerId, number: Number, expires: Duration }

pub spec fn Token.voids(self, other: Token) -> Bool {
  @worker == other.worker and @number.is_newer_than(other.number)
}

// Whether it's from the same worker, and at least as new.
pub spec fn Token.covers(self, other: Token) -> Bool {
  @worker == other.worker and not other.number.is_newer_than(@number)
}

// Numbers one worker's tokens, and decides which of them may claim it.
pub type Issuer {
  latest: Number = Number { boot: 0, serial: 0 },
  pub readonly is_open: Bool = false,  // whether the latest token can still claim the worker
  pub readonly issued: ProofOnly<List<Number>> = proof_only([]),
  pub readonly honored: ProofOnly<List<Number>> = proof_only([]),
}
  // A token claims its worker at most once.
  claim every number in @honored { @honored.count_of(number) == 1 }
  claim every number in @honored { @issued.has(number) }
  claim every number in @issued { not number.is_newer_than(@latest) }
  claim if @is_open { @issued.last() == @latest and not @honored.has(@latest) }

pub fn Issuer.new() -> Issuer { Issuer {} }

pub fn Issuer.issue(edit self) -> Number {
  // No number is used again, even after a restart.
  claim every earlier in old @issued { result.is_newer_than(earlier) and result != earlier }
  claim @is_open and @issued == old @issued + [result] and @honored == old @honored

  @latest.serial += 1
  @is_open = true
  @issued = proof_only(@issued + [@latest])
  @latest
}

// Returns whether the token with this number claims the worker.
pub fn Issuer.honor(edit self, number: Number) -> Bool {
  claim result == (old @is_open and @issued.last() == number)

  // A newer token voids all earlier ones.
  claim if @issued.any(other => other.is_newer_than(number)) { not result }
  claim @honored == if result { old @honored + [number] } else { old @honored }
  claim @issued == old @issued and @is_open == (old @is_open and not result)

  if not @is_open or number != @latest { return false }
  @is_open = false
  @honored = proof_only(@honored + [number])
  true
}

// Voids the latest token without issuing another.
pub fn Issuer.withdraw(edit self) {
  claim not @is_open and @issued == old @issued and @honored == old @honored

  @is_open = false
}

pub fn Issuer.reboot(edit self) {
  claim not @is_open and @issued == old @issued and @honored == old @honored

  @latest = Number { boot: @latest.boot + 1, serial: 0 }
  @is_open = false
}
