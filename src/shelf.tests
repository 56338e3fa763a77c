import ./samples { token_of }

test "the newer of a worker's tokens stays, in either order" {
  (earlier, newer) = (token_of(1, serial: 1), token_of(1, serial: 2))
  var shelf = Shelf()
  for token in each([earlier, newer], [newer, earlier], [newer, newer]) { shelf.add(token) }
  expect shelf.pop_freshest(0s) == newer
  expect shelf.pop_freshest(0s) is none
}

test "the freshest token goes first" {
  var shelf = Shelf()
  for worker, expires in [2s, 3s, 1s] { shelf.add(token_of(worker, expires: expires)) }
  for worker in [1, 0, 2] { expect shelf.pop_freshest(0s)?.worker == worker }
}

test "tokens that expire together are all kept" {
  var shelf = Shelf()
  for worker in 0..100 { shelf.add(token_of(worker)) }
  for _ in 0..100 { expect shelf.pop_freshest(0s) is not none }
  expect shelf.tokens.is_empty()
}

test "a token is no use from the moment that it expires" {
  var shelf = Shelf()
  for worker, expires in [1s, 2s, 3s] { shelf.add(token_of(worker, expires: expires)) }
  shelf.drop_expired(2s)
  expect shelf.tokens.keys() == [2]
  expect shelf.pop_freshest(3s) is none
}
