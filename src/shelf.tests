import ./samples { token_of }

test "the newer of a worker's tokens stays, in either order" {
  (earlier, newer) = (token_of(1, serial: 1), token_of(1, serial: 2))
  var shelf = Shelf()
  for token in each([earlier, newer], [newer, earlier], [newer, newer]) { shelf.add(token) }
  expect shelf.pop_freshest(0s) == newer
  expect shelf.pop_freshest(0s) is none
}

test "the freshest token goes first" {
  var shelf = Shelf()
  for worker, expires in [2s, 3s, 1s] { shelf.add(token_of(worker, expires: expires)) }
  for worker in [1, 0, 2] { expect shelf.pop_freshest(0s)?.worker == worker }
}

test "tokens that expire together are all kept" {
  var shelf = Shelf()
  for worker in 0..100 { shelf.add(token_of(worker)) }
  for _ in 0..100 { expect shelf.pop_freshest(0s) is not none }
  expect shelf.tokens.is_empty()
}

test "a token is no use from the moment that it expires" {
  var shelf = Shelf()
  for worker, expires in [1s, 2s, 3s] { shelf.add(token_of(worker, expires: expires)) }
  shelf.drop_expired(2s)
  expect shelf.tokens.keys() == [2]
  expect shelf.pop_freshest(3s) is none
}

// Worker 0's token expires at 1s, worker 1's at 2s, and so on. Worker 1's is set aside as it comes,
// and worker 3's afterward.
fn half_aside() -> Shelf {
  var shelf = Shelf()
  for worker in 0..4 {
    shelf.add(token_of(worker, expires: 1s * (worker + 1)), is_preferred: worker != 1)
  }

  shelf.set_aside(3)
  shelf
}

test "a token that's set aside is kept, but isn't preferred" {
  var shelf = half_aside()
  for worker in [2, 0] { expect shelf.pop_preferred(0s)?.worker == worker }
  expect shelf.pop_preferred(0s) is none and not shelf.can_supply_preferred(0s)
  expect shelf.can_supply(0s) and shelf.tokens.size == 2
}

test "it's preferred again once it's put back" {
  var shelf = half_aside()
  expect shelf.pop_preferred(0s)?.worker == 2
  for worker in [1, 3] { shelf.put_back(worker) }
  for worker in [3, 1, 0] { expect shelf.pop_preferred(0s)?.worker == worker }
}

test "setting a token aside doesn't change which one is freshest, newest, expired or lent" {
  var shelf = half_aside()
  shelf.add(token_of(1, serial: 2, expires: 5s), is_preferred: false)
  expect shelf.pop_half(0s).map(token => token.worker) == [1, 3]
  expect shelf.pop_freshest(0s)?.worker == 2

  shelf = half_aside()
  expect shelf.pop_half(0s).map(token => token.worker) == [3, 2]
  shelf.drop_expired(2s)
  expect shelf.tokens.is_empty() and not shelf.can_supply(0s)
}
