import ./samples { allow, at, token }

fn wallet_of(tokens: [AccessToken]) -> Wallet {
  var wallet = Wallet()
  wallet.add(tokens, 0, Settings {}, at(0))
  wallet
}

fn Wallet.picked(self, need: Access, seconds: Int = 0) -> Label? {
  @pick(need, History(), must_be_new: false, now: at(seconds)).map(held => held.token.label)
}

test "a token has to have every permission, and enough strength" {
  wallet = wallet_of([token("a", allow("mail files", 2))])
  expect wallet.picked(allow("files mail", 2)) == "a"
  expect wallet.picked(allow("", 0)) == "a"
  expect wallet.picked(allow("mail pay")) is none
  expect wallet.picked(allow("mail", 3)) is none
}

test "the weakest token is picked, then the narrowest, then the one that lasts longest" {
  wallet = wallet_of([
    token("strong", allow("mail", 2)),
    token("wide", allow("mail files pay")),
    token("brief", allow("mail files"), 100),
    token("lasting", allow("mail pay"), 200),
  ])

  expect wallet.picked(allow("mail")) == "lasting"
  expect wallet.picked(allow("files")) == "brief"
  expect wallet.picked(allow("mail"), 300) == "wide"
  expect wallet.picked(allow("mail", 2)) == "strong"
}

test "a token isn't used in its last ten seconds, or the last quarter of a short life" {
  (expires, last_use) = each((3600, 3589), (8, 5))
  wallet = wallet_of([token("a", expires: expires)])
  expect wallet.picked(allow("mail"), last_use) == "a"
  expect wallet.picked(allow("mail"), last_use + 1) is none
}

test "a new token replaces its like, unless it has expired on the way" {
  var wallet = wallet_of([token("old"), token("files", allow("files")), token("x", allow("x"), 20)])
  wallet.add([token("dead", expires: 5)], 0, Settings {}, at(5))
  expect wallet.held.map(held => held.token.label) == ["old", "files", "x"]
  wallet.add([token("new")], 0, Settings {}, at(30))
  expect wallet.held.map(held => held.token.label) == ["files", "new"]
}

test "a brief new token doesn't cost a lasting one" {
  var wallet = wallet_of([token("lasting")])
  wallet.add([token("brief", expires: 300)], 0, Settings {}, at(5))
  expect wallet.picked(allow("mail"), 1000) == "lasting"
}
