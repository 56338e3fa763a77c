test "a token is honored once" {
  var issuer = Issuer()
  number = issuer.issue()
  expect issuer.honor(number)
  expect not issuer.honor(number)
}

test "a newer token voids the earlier one, and trying that one doesn't spoil the newer" {
  var issuer = Issuer()
  earlier = issuer.issue()
  newer = issuer.issue()
  expect not issuer.honor(earlier)
  expect issuer.honor(newer)
}

test "a token that was withdrawn or never issued is void" {
  var issuer = Issuer()
  expect not issuer.honor(Number { boot: 0, serial: 0 })
  number = issuer.issue()
  issuer.withdraw()
  expect not issuer.honor(number)
}

test "a token from before a restart is void, though its serial comes round again" {
  var issuer = Issuer()
  earlier = issuer.issue()
  issuer.reboot()
  newer = issuer.issue()
  expect newer.serial == earlier.serial and newer.is_newer_than(earlier)
  expect not issuer.honor(earlier)
  expect issuer.honor(newer)
}
