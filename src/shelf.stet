// The tokens that one dispatcher holds: at most one for each worker. Those of the workers that it
// avoids are set aside, so that a search for a preferred token needn't step over them.
import sorted { SortedMap }
import ./avoidance { Avoidance }
import ./token { Token, WorkerId }

type ByExpiry = SortedMap<(Duration, WorkerId), ()>
data Aside { workers: Avoidance, by_expiry: ByExpiry }

pub type Shelf {
  pub readonly tokens: Map<WorkerId, Token>,
  preferred: ByExpiry,
  aside: Box<Aside>? = none,  // It takes no room until a worker is avoided.
}
  claim @preferred.is_valid()
  claim if @aside is some(aside) { aside.by_expiry.is_valid() }
  claim every worker, token in @tokens {
    token.worker == worker
      and if @aside is some(aside) and aside.workers.has(worker) {
        aside.by_expiry.has((token.expires, worker))
      } else {
        @preferred.has((token.expires, worker))
      }
  }
  claim every entry in @preferred.entries() {
    (@tokens.get(entry.key.1) is some(token) and token.expires == entry.key.0)
      and not (@aside is some(aside) and aside.workers.has(entry.key.1))
  }
  claim if @aside is some(aside) {
    every entry in aside.by_expiry.entries() {
      (@tokens.get(entry.key.1) is some(token) and token.expires == entry.key.0)
        and aside.workers.has(entry.key.1)
    }
  }

pub fn Shelf.new() -> Shelf { Shelf { tokens: Map(), preferred: SortedMap.new() } }

const nobody = Avoidance()

pub fn Shelf.avoided(self) -> read Avoidance {
  if @aside is some(aside) { aside.workers } else { nobody }
}

pub spec fn Shelf.avoids_same_as(self, other: Shelf) -> Bool {
  identical(@avoided(), other.avoided())
}

// Whether any token here hasn't expired. Only its worker knows if it has been voided since.
pub spec fn Shelf.has_available(self, now: Duration) -> Bool {
  any _, token in @tokens { token.expires > now }
}

// Whether any of those is from a worker that isn't avoided.
pub spec fn Shelf.has_preferred(self, now: Duration) -> Bool {
  any worker, token in @tokens { token.expires > now and not @avoided().has(worker) }
}

pub spec fn Shelf.covers(self, token: Token) -> Bool {
  @tokens.get(token.worker) is some(held) and held.covers(token)
}

pub fn Shelf.can_supply(self, now: Duration) -> Bool {
  claim result == @has_available(now)

  @can_supply_preferred(now) or (@aside is some(aside) and has_unexpired(aside.by_expiry, now))
}

pub fn Shelf.can_supply_preferred(self, now: Duration) -> Bool {
  claim result == @has_preferred(now)

  has_unexpired(@preferred, now)
}

fn has_unexpired(index: ByExpiry, now: Duration) -> Bool {
  index.last()?.key is some((expires, _)) and expires > now
}

// Of two tokens from one worker, the newer stays, whichever came first.
pub fn Shelf.add(edit self, token: Token) {
  claim @avoids_same_as(old self)
  claim if (old @tokens).get(token.worker) is some(held)
      and not token.number.is_newer_than(held.number) {
    @tokens.get(token.worker) == held
  } else {
    @tokens.get(token.worker) == token
  }

  claim every other: WorkerId {
    other == token.worker or @tokens.get(other) == (old @tokens).get(other)
  }

  edit index = if edit @aside is some(aside) and aside.workers.has(token.worker) {
    aside.by_expiry
  } else {
    @preferred
  }

  if @tokens.get(token.worker) is some(held) {
    if not token.number.is_newer_than(held.number) { return }
    _ = index.remove((held.expires, held.worker))
  }

  @tokens[token.worker] = token
  _ = index.put((token.expires, token.worker), ())
}

// Sets the worker's token aside, and any that come later, until `end`.
pub fn Shelf.avoid(edit self, worker: WorkerId, end: Duration) {
  claim identical(@tokens, old @tokens) and @avoided().until.get(worker) == end
  claim every other: WorkerId {
    other == worker or @avoided().until.get(other) == (old self).avoided().until.get(other)
  }

  if @aside is none {
    @aside = Box.of(Aside { workers: Avoidance(), by_expiry: SortedMap.new() })
  }

  edit aside = @aside else panic("it has just been made")
  aside.workers.start(worker, end)
  if @tokens.get(worker) is some(token) { move(token, edit @preferred, edit aside.by_expiry) }
}

pub fn Shelf.end_avoidances(edit self, now: Duration) {
  claim identical(@tokens, old @tokens)
  claim every worker, end in @avoided().until {
    now < end and (old self).avoided().until.get(worker) == end
  }

  claim every worker, end in (old self).avoided().until {
    end <= now or @avoided().until.get(worker) == end
  }

  edit aside = @aside else return
  spec before = aside.workers.until
  while aside.workers.pop_ended(now) is some(worker) {
    invariant every id, end in aside.workers.until { before.get(id) == end }
    invariant every id, end in before { end <= now or aside.workers.until.get(id) == end }

    if @tokens.get(worker) is some(token) { move(token, edit aside.by_expiry, edit @preferred) }
  }
}

fn move(token: Token, edit source: ByExpiry, edit target: ByExpiry) {
  _ = source.remove((token.expires, token.worker))
  _ = target.put((token.expires, token.worker), ())
}

// Removes the freshest token, which is the least likely to be void, unless it has expired.
pub fn Shelf.pop_freshest(edit self, now: Duration) -> Token? {
  claim @avoids_same_as(old self)
  claim (result is not none) == (old self).has_available(now)
  claim if result is some(token) {
    token.expires > now
      and (old @tokens).get(token.worker) == token
      and not @tokens.has(token.worker)
  }

  claim every other: WorkerId {
    result?.worker == other or @tokens.get(other) == (old @tokens).get(other)
  }

  if edit @aside is some(aside)
      and aside.by_expiry.last()?.key is some(key)
      and not (@preferred.last()?.key is some(rival) and rival > key) {
    return pop_last(edit aside.by_expiry, edit @tokens, now)
  }

  @pop_preferred(now)
}

// The same, but of the workers that aren't avoided.
pub fn Shelf.pop_preferred(edit self, now: Duration) -> Token? {
  claim @avoids_same_as(old self)
  claim (result is not none) == (old self).has_preferred(now)
  claim if result is some(token) {
    token.expires > now
      and (old @tokens).get(token.worker) == token
      and not @tokens.has(token.worker)
      and not @avoided().has(token.worker)
  }

  claim every other: WorkerId {
    result?.worker == other or @tokens.get(other) == (old @tokens).get(other)
  }

  pop_last(edit @preferred, edit @tokens, now)
}

fn pop_last(edit index: ByExpiry, edit tokens: Map<WorkerId, Token>, now: Duration) -> Token? {
  (expires, worker) = (try index.last()).key
  if expires <= now { return none }
  _ = index.remove((expires, worker))
  tokens.swap_remove(worker)
}

pub fn Shelf.drop_expired(edit self, now: Duration) {
  claim @avoids_same_as(old self)
  claim every worker, token in old @tokens { token.expires <= now or @tokens.get(worker) == token }
  claim every worker, token in @tokens {
    token.expires > now and (old @tokens).get(worker) == token
  }

  while @preferred.first()?.key is some((expires, worker)) and expires <= now {
    invariant every id, token in @tokens { (old @tokens).get(id) == token }

    _ = @preferred.remove((expires, worker))
    _ = @tokens.swap_remove(worker)
  }

  edit aside = @aside else return
  while aside.by_expiry.first()?.key is some((expires, worker)) and expires <= now {
    invariant every id, token in @tokens { (old @tokens).get(id) == token }

    _ = aside.by_expiry.remove((expires, worker))
    _ = @tokens.swap_remove(worker)
  }
}

// Removes half of the unexpired tokens, rounded up.
pub fn Shelf.pop_half(edit self, now: Duration) -> List<Token> {
  claim @avoids_same_as(old self)

  // No token is both lent and kept, and no unexpired one goes missing.
  claim every token in result {
    (old @tokens).get(token.worker) == token and not @tokens.has(token.worker)
  }

  claim every worker, token in old @tokens {
    token.expires <= now or @tokens.get(worker) == token or result.has(token)
  }

  @drop_expired(now)
  var half = List<Token>()
  while half.size < @tokens.size {
    // The proof passes without this, but only by the longer search.
    invariant every worker, token in @tokens { (old @tokens).get(worker) == token }

    half.push(@pop_freshest(now) else panic("the expired tokens have been dropped"))
  }

  half
}
