// Accounts and their tokens.
import keys
import tasks
import server/scenarios
import ../scene {
  add_appeal, add_donor, add_fund, admin, gift_body, if_fund_reaches, with_server, with_token,
}

with scenarios
with Keys, keys.KeyChecks = scene.test_keys()

test "only staff hand out tokens, and a new token ends the last one" {
  with_server(() => {
    ann = add_donor("Ann")
    expect ann.client.post("/accounts/{ann.id}/token", "").status() == 403
    expect admin().post("/accounts/{ann.id}/token", "").status() == 201
    expect ann.client.post("/accounts/{ann.id}/token", "").status() == 401
  })
}

test "the admin can't be given a second token, which would outlast ADMIN_TOKEN" {
  with_server(() => {
    for staff in [admin(), add_donor("Sam", "staff").client] {
      expect staff.post("/accounts/1/token", "").status() == 409
    }
  })
}

test "a write that's still arriving when its token is ended does nothing" {
  with_server(() => {
    (appeal, sam) = (add_appeal(), add_donor("Sam", "staff"))
    library = add_fund(appeal, "Library")
    _ = sam.pledge(appeal, library, 5, if_fund_reaches(library))
    (method, path, body) = each(
      ("POST", "/accounts/{sam.id}/token", "\{}"),
      ("POST", "{appeal}/gifts", gift_body(library, 5)),
      ("PUT", "{appeal}/pledges/1/agreement", "\{}"),
    )

    statuses = tasks.map_index(2, i => {
      if i == 0 {
        return sam.client.with_slow_body(1s).call(method, path, body).status()
      }

      scenarios.wait(300ms)
      admin().post("/accounts/{sam.id}/token", "").status()
    })

    expect statuses == [401, 201]
    expect admin().get("{appeal}/gifts").int_at("items.size") == 0
    expect admin().get("{appeal}/pledges/1").json_at("is_agreed") == "false"
  })
}

test "staff who keep renewing their own token can still be shut out" {
  with_server(() => {
    sam = add_donor("Sam", "staff")
    path = "/accounts/{sam.id}/token"
    replies = simulate(only: [], () => tasks.map_index(3, i => {
      [sam.client, sam.client, admin()][i].post(path, "")
    }))

    // Whichever came first, the admin's is the one that works.
    working = replies.map(reply => {
      reply.status() == 201
        and with_token("Sam", reply.text_at("token")).get("/accounts").status() == 200
    })

    expect working == [false, false, true]
  })
}

test "only staff list the accounts" {
  with_server(() => {
    expect add_donor("Ann").client.get("/accounts").status() == 403
    expect admin().get("/accounts").text_at("items.1.name") == "Ann"
  })
}
