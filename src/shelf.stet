// The tokens that one dispatcher holds: at most one for each worker. Each is either preferred or
// set aside. The two kinds are indexed apart, so that a search for a preferred token needn't step
// over the others.
import sorted { SortedMap }
import ./token { Token, WorkerId }

type ByExpiry = SortedMap<(Duration, WorkerId), ()>

pub type Shelf {
  pub readonly tokens: Map<WorkerId, Token>,
  preferred: ByExpiry,
  aside: Box<ByExpiry>? = none,  // It takes no room until a token is set aside.
}
  claim is_index_into(@preferred, @tokens)
  claim if @aside is some(aside) { is_index_into(aside, @tokens) }
  claim every worker, token in @tokens {
    token.worker == worker
      and @preferred.has((token.expires, worker))
        != (@aside is some(aside) and aside.has((token.expires, worker)))
  }

// Whether each of its entries is for one of these tokens.
spec fn is_index_into(index: ByExpiry, tokens: Map<WorkerId, Token>) -> Bool {
  index.is_valid() and every entry in index.entries() {
    tokens.get(entry.key.1) is some(token) and token.expires == entry.key.0
  }
}

pub fn Shelf.new() -> Shelf { Shelf { tokens: Map(), preferred: SortedMap.new() } }

// Whether this worker's token is here, and isn't set aside.
pub spec fn Shelf.prefers(self, worker: WorkerId) -> Bool {
  @tokens.get(worker) is some(token) and @preferred.has((token.expires, worker))
}

// Whether each token here is of the same kind as it is on the other shelf.
pub spec fn Shelf.prefers_same_as(self, other: Shelf) -> Bool {
  every worker, _ in @tokens { @prefers(worker) == other.prefers(worker) }
}

// Whether every other worker has the same token on both shelves, and of the same kind.
pub spec fn Shelf.differs_only_at(self, worker: WorkerId, other: Shelf) -> Bool {
  every id: WorkerId {
    id == worker or (@tokens.get(id) == other.tokens.get(id) and @prefers(id) == other.prefers(id))
  }
}

// Whether any token here hasn't expired. Only its worker knows if it has been voided since.
pub spec fn Shelf.has_available(self, now: Duration) -> Bool {
  any _, token in @tokens { token.expires > now }
}

// Whether any of those is preferred.
pub spec fn Shelf.has_preferred(self, now: Duration) -> Bool {
  any worker, token in @tokens { token.expires > now and @prefers(worker) }
}

pub spec fn Shelf.covers(self, token: Token) -> Bool {
  @tokens.get(token.worker) is some(held) and held.covers(token)
}

pub fn Shelf.can_supply(self, now: Duration) -> Bool {
  claim result == @has_available(now)

  @can_supply_preferred(now) or (@aside is some(aside) and has_unexpired(aside, now))
}

pub fn Shelf.can_supply_preferred(self, now: Duration) -> Bool {
  claim result == @has_preferred(now)

  has_unexpired(@preferred, now)
}

fn has_unexpired(index: ByExpiry, now: Duration) -> Bool {
  index.last()?.key is some((expires, _)) and expires > now
}

// Of two tokens from one worker, the newer stays, whichever came first.
pub fn Shelf.add(edit self, token: Token, is_preferred: Bool = true) {
  proved require not @tokens.has(token.worker) or @prefers(token.worker) == is_preferred
  claim @prefers(token.worker) == is_preferred
  claim if (old @tokens).get(token.worker) is some(held)
      and not token.number.is_newer_than(held.number) {
    @tokens.get(token.worker) == held
  } else {
    @tokens.get(token.worker) == token
  }

  claim @differs_only_at(token.worker, old self)

  edit index = if is_preferred { @preferred } else { made_if_missing(edit @aside) }
  if @tokens.get(token.worker) is some(held) {
    if not token.number.is_newer_than(held.number) { return }
    _ = index.remove((held.expires, held.worker))
  }

  @tokens[token.worker] = token
  _ = index.put((token.expires, token.worker), ())
}

// Sets this worker's token aside, if it's here.
pub fn Shelf.set_aside(edit self, worker: WorkerId) {
  claim identical(@tokens, old @tokens) and not @prefers(worker)
  claim @differs_only_at(worker, old self)

  token = @tokens.get(worker) else return
  move(token, edit @preferred, edit made_if_missing(edit @aside))
}

// Makes this worker's token preferred again, if it's here.
pub fn Shelf.put_back(edit self, worker: WorkerId) {
  claim identical(@tokens, old @tokens) and @prefers(worker) == @tokens.has(worker)
  claim @differs_only_at(worker, old self)

  token = @tokens.get(worker) else return
  if edit @aside is some(aside) { move(token, edit aside, edit @preferred) }
}

fn made_if_missing(edit index: Box<ByExpiry>?) -> edit ByExpiry {
  if index is none { index = Box.of(SortedMap.new()) }
  index else panic("it has just been made")
}

fn move(token: Token, edit source: ByExpiry, edit target: ByExpiry) {
  _ = source.remove((token.expires, token.worker))
  _ = target.put((token.expires, token.worker), ())
}

// Removes the freshest token, which is the least likely to be void, unless it has expired.
pub fn Shelf.pop_freshest(edit self, now: Duration) -> Token? {
  claim @prefers_same_as(old self)
  claim (result is not none) == (old self).has_available(now)
  claim if result is some(token) {
    token.expires > now
      and (old @tokens).get(token.worker) == token
      and not @tokens.has(token.worker)
  }

  claim every other: WorkerId {
    result?.worker == other or @tokens.get(other) == (old @tokens).get(other)
  }

  if edit @aside is some(aside)
      and aside.last()?.key is some(key)
      and not (@preferred.last()?.key is some(rival) and rival > key) {
    return pop_last(edit aside, edit @tokens, now)
  }

  @pop_preferred(now)
}

// The same, but of the preferred tokens.
pub fn Shelf.pop_preferred(edit self, now: Duration) -> Token? {
  claim @prefers_same_as(old self)
  claim (result is not none) == (old self).has_preferred(now)
  claim if result is some(token) {
    token.expires > now
      and (old @tokens).get(token.worker) == token
      and not @tokens.has(token.worker)
      and (old self).prefers(token.worker)
  }

  claim every other: WorkerId {
    result?.worker == other or @tokens.get(other) == (old @tokens).get(other)
  }

  pop_last(edit @preferred, edit @tokens, now)
}

fn pop_last(edit index: ByExpiry, edit tokens: Map<WorkerId, Token>, now: Duration) -> Token? {
  (expires, worker) = (try index.last()).key
  if expires <= now { return none }
  _ = index.remove((expires, worker))
  tokens.swap_remove(worker)
}

pub fn Shelf.drop_expired(edit self, now: Duration) {
  claim @prefers_same_as(old self)
  claim every worker, token in old @tokens { token.expires <= now or @tokens.get(worker) == token }
  claim every worker, token in @tokens {
    token.expires > now and (old @tokens).get(worker) == token
  }

  drop_expired_in(edit @preferred, edit @tokens, now)
  if edit @aside is some(aside) { drop_expired_in(edit aside, edit @tokens, now) }
}

inline fn drop_expired_in(edit index: ByExpiry, edit tokens: Map<WorkerId, Token>, now: Duration) {
  proved require is_index_into(index, tokens)
  claim is_index_into(index, tokens)
  claim every id, token in tokens {
    (old tokens).get(id) == token
      and index.has((token.expires, id)) == (old index).has((token.expires, id))
      and (token.expires > now or not index.has((token.expires, id)))
  }

  claim every id, token in old tokens {
    tokens.get(id) == token or (token.expires <= now and (old index).has((token.expires, id)))
  }

  while index.first()?.key is some((expires, worker)) and expires <= now {
    invariant is_index_into(index, tokens)
    invariant every id, token in tokens {
      (old tokens).get(id) == token
        and index.has((token.expires, id)) == (old index).has((token.expires, id))
    }

    invariant every id, token in old tokens {
      tokens.get(id) == token or (token.expires <= now and (old index).has((token.expires, id)))
    }

    _ = index.remove((expires, worker))
    _ = tokens.swap_remove(worker)
  }
}

// Removes half of the unexpired tokens, rounded up.
pub fn Shelf.pop_half(edit self, now: Duration) -> List<Token> {
  claim @prefers_same_as(old self)

  // No token is both lent and kept, and no unexpired one goes missing.
  claim every token in result {
    (old @tokens).get(token.worker) == token and not @tokens.has(token.worker)
  }

  claim every worker, token in old @tokens {
    token.expires <= now or @tokens.get(worker) == token or result.has(token)
  }

  @drop_expired(now)
  var half = List<Token>()
  while half.size < @tokens.size {
    // The proof passes without this, but only by the longer search.
    invariant every worker, token in @tokens { (old @tokens).get(worker) == token }

    half.push(@pop_freshest(now) else panic("the expired tokens have been dropped"))
  }

  half
}
