// Writes whose server crashes, or whose replies are lost, and that are then sent again.
import keys
import server/scenarios
import ../scene {
  add_circle, add_two_due, admin, fund_cents, gift_body, give, released_ids, void_body, with_server,
}

with scenarios
with Keys, keys.KeyChecks = scene.test_keys()

test "whatever fails, a gift that's sent again counts once, and its cascade isn't lost" {
  set_time_limit(5m)
  with_server(() => {
    (appeal, _, bo, _) = add_circle()
    staff = admin().with_header("idempotency-key", "cheque 1")
    _ = simulate(() => staff.post("{appeal}/gifts", gift_body(1, 7, bo.id)))
    expect released_ids(staff.post("{appeal}/gifts", gift_body(1, 7, bo.id))) == [1, 2, 3]

    expect fund_cents(appeal)[0] == (7, 123, 0)
  })
}

test "whatever fails, a void that's sent again replaces its gift once, and suspends all or nothing" {
  set_time_limit(5m)
  with_server(() => {
    (appeal, _, bo, _) = add_circle()
    _ = give(appeal, 1, 700, bo.id)
    staff = admin().with_header("idempotency-key", "void 1")
    (path, body) = ("{appeal}/gifts/1/void", void_body(gift_body(1, 7, some(none))))
    _ = simulate(() => staff.post(path, body))
    expect fund_cents(appeal)[0] is (700, 123, 0) | (7, 0, 0)
    expect staff.post(path, body).json_at("suspended") == "[1,2,3]"
    expect fund_cents(appeal)[0] == (7, 0, 0)
  })
}

test "whatever fails, a payment that's sent again is marked once, and raises nothing" {
  set_time_limit(5m)
  with_server(() => {
    (appeal, _, _) = add_two_due()
    staff = admin().with_header("idempotency-key", "cheque 1")
    _ = simulate(() => staff.put("{appeal}/pledges/1/payment", ""))
    expect fund_cents(appeal)[1] is (0, 1_025_000, 0) | (0, 1_025_000, 1_000_000)
    paid = staff.put("{appeal}/pledges/1/payment", "")
    expect admin().get("{appeal}/due").json_at("items.0") == paid.body
    expect fund_cents(appeal)[1] == (0, 1_025_000, 1_000_000)
  })
}
