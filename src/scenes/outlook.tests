// What one more gift would release.
import keys
import server/scenarios
import ../scene {
  add_appeal, add_circle, add_donor, add_fund, admin, give, if_donor_gives, if_fund_reaches,
  released_ids, with_server,
}

with scenarios
with Keys, keys.KeyChecks = scene.test_keys()

test "a preview saves nothing, and shows just what the gift then releases" {
  with_server(() => {
    (appeal, ann, bo, _) = add_circle()
    query = "{appeal}/preview?fund_id=1&cents=1"
    expect ann.client.get(query).int_at("released_cents") == 0
    expect ann.client.get("{query}&donor_id={bo.id}").status() == 403
    expect admin().get("{query}&donor_id=99").status() == 400
    expect admin().get("{appeal}/preview?fund_id=99&cents=1").status() == 400

    preview = bo.client.get("{query}&donor_id={bo.id}")
    expect preview.int_at("released_cents") == 123
    expect admin().get("{appeal}/due").int_at("items.size") == 0
    expect give(appeal, 1, 1, bo.id).json_at("released") == preview.json_at("released")
  })
}

test "each fund's smallest gift starts the cascade that's shown, and one cent less doesn't" {
  with_server(() => {
    (appeal, ann, bo) = (add_appeal(), add_donor("Ann"), add_donor("Bo"))
    (library, roof) = (add_fund(appeal, "Library", 1000), add_fund(appeal, "Roof"))
    _ = ann.pledge(appeal, roof, 100, if_fund_reaches(library))
    _ = bo.pledge(appeal, roof, 20, if_donor_gives(ann.id))
    _ = give(appeal, library, 700)

    smallest = bo.client.get("{appeal}/smallest-gifts")
    expect smallest.json_at("items.0")
      == `{"fund_id":1,"fund_name":"Library","cents":300,"released_cents":120,"released_pledge_ids":[1,2]}`
    expect smallest.json_at("items.1.cents") == "null"
    expect ann.client.get("{appeal}/smallest-gifts?donor_id={ann.id}").int_at("items.1.cents") == 1
    expect bo.client.get("{appeal}/smallest-gifts?donor_id={ann.id}").status() == 403

    expect released_ids(give(appeal, library, 299)).is_empty()
    expect released_ids(give(appeal, library, 1)) == [1, 2]
  })
}
