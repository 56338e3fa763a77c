// The tokens that one dispatcher holds: at most one for each worker.
import sorted { SortedMap }
import ./token { Token, WorkerId }

pub type Shelf {
  pub readonly tokens: Map<WorkerId, Token>,
  by_expiry: SortedMap<(Duration, WorkerId), ()>,
}
  claim @by_expiry.is_valid()
  claim every worker, token in @tokens {
    token.worker == worker and @by_expiry.has((token.expires, worker))
  }
  claim every entry in @by_expiry.entries() {
    @tokens.get(entry.key.1) is some(token) and token.expires == entry.key.0
  }

pub fn Shelf.new() -> Shelf { Shelf { tokens: Map(), by_expiry: SortedMap.new() } }

// Whether any token here hasn't expired. Only its worker knows if it has been voided since.
pub spec fn Shelf.has_available(self, now: Duration) -> Bool {
  any _, token in @tokens { token.expires > now }
}

pub spec fn Shelf.covers(self, token: Token) -> Bool {
  @tokens.get(token.worker) is some(held) and held.covers(token)
}

pub fn Shelf.can_supply(self, now: Duration) -> Bool {
  claim result == @has_available(now)

  @by_expiry.last()?.key is some((expires, _)) and expires > now
}

// Of two tokens from one worker, the newer stays, whichever came first.
pub fn Shelf.add(edit self, token: Token) {
  claim if (old @tokens).get(token.worker) is some(held)
      and not token.number.is_newer_than(held.number) {
    @tokens.get(token.worker) == held
  } else {
    @tokens.get(token.worker) == token
  }

  claim every other: WorkerId {
    other == token.worker or @tokens.get(other) == (old @tokens).get(other)
  }

  if @tokens.get(token.worker) is some(held) {
    if not token.number.is_newer_than(held.number) { return }
    _ = @by_expiry.remove((held.expires, held.worker))
  }

  @tokens[token.worker] = token
  _ = @by_expiry.put((token.expires, token.worker), ())
}

// Removes the freshest token, which is the least likely to be void, unless it has expired.
pub fn Shelf.pop_freshest(edit self, now: Duration) -> Token? {
  claim (result is not none) == (old self).has_available(now)
  claim if result is some(token) {
    token.expires > now
      and (old @tokens).get(token.worker) == token
      and not @tokens.has(token.worker)
  }

  claim every other: WorkerId {
    result?.worker == other or @tokens.get(other) == (old @tokens).get(other)
  }

  (expires, worker) = (try @by_expiry.last()).key
  if expires <= now { return none }
  _ = @by_expiry.remove((expires, worker))
  @tokens.swap_remove(worker)
}

pub fn Shelf.drop_expired(edit self, now: Duration) {
  claim every worker, token in old @tokens { token.expires <= now or @tokens.get(worker) == token }
  claim every worker, token in @tokens {
    token.expires > now and (old @tokens).get(worker) == token
  }

  while @by_expiry.first()?.key is some((expires, worker)) and expires <= now {
    _ = @by_expiry.remove((expires, worker))
    _ = @tokens.swap_remove(worker)
  }
}

// Removes half of the unexpired tokens, rounded up.
pub fn Shelf.pop_half(edit self, now: Duration) -> List<Token> {
  // No token is both lent and kept, and no unexpired one goes missing.
  claim every token in result {
    (old @tokens).get(token.worker) == token and not @tokens.has(token.worker)
  }

  claim every worker, token in old @tokens {
    token.expires <= now or @tokens.get(worker) == token or result.has(token)
  }

  @drop_expired(now)
  var half = List<Token>()
  while half.size < @tokens.size {
    half.push(@pop_freshest(now) else panic("the expired tokens have been dropped"))
  }

  half
}
