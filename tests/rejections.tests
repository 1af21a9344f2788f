import /broker { Broker }
import /src/messages { Actions, RequestId, SessionId }
import /src/samples { allow, at, grant, refused, renewal_with, resumed, single_use, token }
import ./scene { signed_in }

// A session with two requests that are both out with the token a1.
fn two_sent() -> (Broker, SessionId, RequestId, RequestId) {
  var scene = signed_in(grant([token("a1")], single_use("r1", allow("mail files"))))
  (first, second) = (scene.ask(mode: :background), scene.ask(mode: :background))
  expect resumed(scene.poll(0)) == [(first, "a1"), (second, "a1")]
  (scene.broker, scene.session, first, second)
}

test "rejections of one token share one renewal" {
  var (broker, _, first, second) = two_sent()
  broker.rejected(second, "a1", :invalid_token)
  renewal = renewal_with("r1", broker.poll(at(1)))
  broker.rejected(first, "a1", :invalid_token)
  expect broker.poll(at(1)) == Actions {}
  broker.renewal_ended(renewal, :granted(grant([token("a2")], single_use("r2"))), at(2))
  expect resumed(broker.poll(at(2))) == [(first, "a2"), (second, "a2")]
}

test "a late rejection of the old token retries with its replacement, and a repeated one is ignored" {
  var (broker, _, first, second) = two_sent()
  broker.rejected(first, "a1", :invalid_token)
  renewal = renewal_with("r1", broker.poll(at(1)))
  broker.renewal_ended(renewal, :granted(grant([token("a2")], single_use("r2"))), at(2))
  _ = broker.poll(at(2))

  broker.rejected(first, "a1", :invalid_token)
  broker.rejected(second, "a1", :invalid_token)
  actions = broker.poll(at(10))
  expect resumed(actions) == [(second, "a2")] and actions.renew.is_empty()
}

test "a token that's too narrow for one request still serves the others" {
  var (broker, session, first, _) = two_sent()
  broker.rejected(first, "a1", :needs(allow("files")))
  third = broker.request(session, allow("mail"), :background)
  actions = broker.poll(at(1))
  expect resumed(actions) == [(third, "a1")]

  wider = grant([token("files", allow("files")), token("both", allow("mail files"))])
  broker.renewal_ended(renewal_with("r1", actions), :granted(wider), at(2))
  expect resumed(broker.poll(at(2))) == [(first, "both")]
}

test "a request whose every token is rejected is refused after three retries" {
  var (broker, _, first, _) = two_sent()
  for n in 1..=3 {
    broker.rejected(first, "a{n}", :invalid_token)
    renewal = renewal_with("r{n}", broker.poll(at(n)))
    next = grant([token("a{n + 1}")], single_use("r{n + 1}"))
    broker.renewal_ended(renewal, :granted(next), at(n))
    expect resumed(broker.poll(at(n))) == [(first, "a{n + 1}")]
  }

  broker.rejected(first, "a4", :invalid_token)
  expect refused(broker.poll(at(4))) == [(first, :too_many_rejections)]
}

test "a rejection after sign-out doesn't touch the next session" {
  var (broker, session, first, _) = two_sent()
  broker.sign_out(session)
  _ = broker.poll(at(1))
  _ = broker.sign_in(grant([token("b1")], account: "bob"), at(1))
  broker.rejected(first, "a1", :invalid_token)
  expect broker.poll(at(2)) == Actions {} and broker.labels_in_use().keys() == ["b1"]
}

test "a late rejection doesn't discard a token whose life a renewal has since extended" {
  var (broker, session, first, second) = two_sent()
  broker.finish(first)
  renewal = renewal_with("r1", broker.poll(at(3540)))
  (expires, is_kept) = each((7200, true), (3600, false))
  broker.renewal_ended(renewal, :granted(grant([token("a1", expires: expires)])), at(3541))
  broker.rejected(second, "a1", :invalid_token)
  third = broker.request(session, allow("mail"), :background)
  expect resumed(broker.poll(at(3542)))
    == if is_kept { [(second, "a1"), (third, "a1")] } else { [] }
}

test "a request is renewed again if a reply from before its rejection echoes the rejected token" {
  var (broker, _, first, _) = two_sent()
  early = renewal_with("r1", broker.poll(at(3540)))
  broker.rejected(first, "a1", :invalid_token)
  expect broker.poll(at(3541)) == Actions {}
  broker.renewal_ended(early, :granted(grant([token("a1")], single_use("r2"))), at(3542))
  expect broker.poll(at(3542)) == Actions { next_poll: at(3543) }

  next = renewal_with("r2", broker.poll(at(3543)))
  broker.renewal_ended(next, :granted(grant([token("a2", expires: 7200)])), at(3544))
  expect resumed(broker.poll(at(3544))) == [(first, "a2")]
}
