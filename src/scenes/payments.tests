// Marking a pledge as paid, and taking the mark off.
import json { Json }
import keys
import server/scenarios { Reply }
import ../scene {
  add_appeal, add_donor, add_library_and_roof, add_two_due, admin, every_change, fund_cents,
  gift_body, give, if_donor_gives, if_fund_reaches, library_id, mark_paid, paged_cents, paged_ids,
  released_ids, roof_id, take_mark_off, void, with_server,
}
import ../story { Story, paying_turns }

with scenarios
with Keys, keys.KeyChecks = scene.test_keys()

fn field_names(reply: Reply) -> List<Text> {
  json.decode<Map<Text, json.RawJson>>(reply.body).keys()
}

fn expect_conflict(reply: Reply, message: Str) {
  expect reply.status() == 409 and reply.text_at("error") == message
}

test "a pledge that's marked as paid leaves what's owed, and still counts as a due one does" {
  with_server(() => {
    (appeal, ann, cy) = add_two_due()
    before = admin().get("{appeal}/due")
    for at in 0..2 { expect before.json_at("items.{at}.paid_at") == "null" }

    scenarios.wait(1m)
    paid = mark_paid(appeal, 1)
    expect paid.status() == 200 and paid.text_at("paid_at") > paid.text_at("due_at")
    expect paid.body
      == before.json_at("items.0")
        .replace(`"status":"due"`, `"status":"paid"`)
        .replace(`"paid_at":null`, `"paid_at":` + paid.json_at("paid_at"))
    expect admin().get("{appeal}/due").json_at("items.0") == paid.body
    for client in [admin(), cy.client] {
      expect paged_ids(client, "{appeal}/due?status=due") == [[2]]
      expect paged_ids(client, "{appeal}/due?status=paid") == [[1]]
      expect client.get("{appeal}/due").text_at("items.0.paid_at") == paid.text_at("paid_at")
    }

    expect fund_cents(appeal) == [(5_000_000, 0, 0), (0, 1_025_000, 1_000_000)]
    expect paged_cents(admin(), "{appeal}/gifts") == [5_000_000]

    // Marking it again changes nothing, and nor can its donor.
    scenarios.wait(1m)
    expect mark_paid(appeal, 1).body == paid.body
    expect paged_ids(cy.client, "{appeal}/pledges?status=paid") == [[1]]
    expect paged_ids(cy.client, "{appeal}/pledges?status=due&donor_id={ann.id}") == [[]]
    for path in ["pledges/1", "pledges/1/agreement"] {
      refused = ann.client.delete("{appeal}/{path}")
      expect refused.status() == 409 and refused.text_at("code") == "already_due"
    }

    agreed = ann.agree(appeal, 1)
    expect agreed.text_at("pledge.status") == "paid"
      and agreed.json_at("pledge.is_agreed") == "false"

    // It meets later conditions, once, and isn't released again.
    (bo, di) = (add_donor("Bo"), add_donor("Di"))
    expect released_ids(bo.pledge(appeal, library_id, 3000, if_donor_gives(ann.id))) == [3]
    expect released_ids(di.pledge(appeal, library_id, 4000, if_fund_reaches(roof_id, 1_025_001)))
      .is_empty()
    smallest = di.client.get("{appeal}/smallest-gifts")
    expect smallest.int_at("items.1.cents") == 1
      and smallest.int_at("items.1.released_cents") == 4000
    expect released_ids(give(appeal, roof_id, 1)) == [4]
    due = admin().get("{appeal}/due")
    expect due.json_at("items.0") == paid.body and due.int_at("items.size") == 4

    // Taking the mark off leaves the entry as it first was.
    for _ in 0..2 {
      expect take_mark_off(appeal, 1).status() == 204
      expect admin().get("{appeal}/due").json_at("items.0") == before.json_at("items.0")
      expect fund_cents(appeal) == [(5_000_000, 7000, 0), (1, 1_025_000, 0)]
    }

    expect mark_paid(appeal, 1).text_at("paid_at") > paid.text_at("paid_at")
  })
}

test "only staff mark a due pledge or take the mark off, and only through its own appeal" {
  with_server(() => {
    (appeal, other, ann) = (add_library_and_roof(), add_appeal(), add_donor("Ann"))
    _ = ann.pledge(appeal, roof_id, 5000, if_fund_reaches(library_id, 10_000))
    early = mark_paid(appeal, 1)
    expect early.status() == 409 and early.text_at("code") == "not_due"
    expect take_mark_off(appeal, 1).status() == 204

    expect released_ids(give(appeal, library_id, 10_000)) == [1]
    expect ann.client.put("{appeal}/pledges/1/payment", "").status() == 403
    expect mark_paid(other, 1).status() == 404 and mark_paid(appeal, 2).status() == 404
    expect ann.client.get("{appeal}/pledges/1").text_at("status") == "due"

    expect mark_paid(appeal, 1).status() == 200
    expect ann.client.delete("{appeal}/pledges/1/payment").status() == 403
    expect take_mark_off(other, 1).status() == 404 and take_mark_off(appeal, 2).status() == 404
    expect ann.client.get("{appeal}/pledges/1").text_at("status") == "paid"
  })
}

test "a void suspends a paid pledge too, and it isn't billed again when it's restored" {
  with_server(() => {
    (appeal, ann, _) = add_two_due()
    paid_at = mark_paid(appeal, 1).text_at("paid_at")
    scenarios.wait(1m)
    expect void(appeal, 1).json_at("suspended") == "[1,2]"
    expect fund_cents(appeal) == [(0, 0, 0), (0, 0, 0)]
    for list in ["pledges", "due"] {
      expect paged_ids(ann.client, "{appeal}/{list}?status=suspended") == [[1, 2]]
      expect paged_ids(ann.client, "{appeal}/{list}?status=paid") == [[]]
    }

    again = mark_paid(appeal, 1)
    expect again.text_at("status") == "suspended" and again.text_at("paid_at") == paid_at
    expect every_change(ann, appeal, 1) == [200, 409, 409]

    expect released_ids(give(appeal, library_id, 5_000_000)) == [1, 2]
    expect paged_ids(admin(), "{appeal}/due?status=due") == [[2]]
    expect admin().get("{appeal}/due?status=paid").text_at("items.0.paid_at") == paid_at
    expect fund_cents(appeal) == [(5_000_000, 0, 0), (0, 1_025_000, 1_000_000)]
  })
}

test "a cheque that arrives while its pledge is suspended is marked, shown, and not billed again" {
  with_server(() => {
    (appeal, ann, bo) = (add_library_and_roof(), add_donor("Ann"), add_donor("Bo"))
    _ = ann.pledge(appeal, roof_id, 5000, if_fund_reaches(library_id, 10_000))
    _ = bo.pledge(appeal, roof_id, 100, if_donor_gives(ann.id))
    early = mark_paid(appeal, 1)
    expect early.status() == 409 and early.text_at("code") == "not_due"
    first = give(appeal, library_id, 10_000)
    expect void(appeal, 1).json_at("suspended") == "[1,2]"

    marked = mark_paid(appeal, 1)
    expect marked.status() == 200 and marked.text_at("status") == "suspended"
    expect marked.json_at("paid_at") != "null"
    expect take_mark_off(appeal, 1).status() == 204
    paid_at = mark_paid(appeal, 1).text_at("paid_at")
    expect bo.client.get("{appeal}/due").text_at("items.0.paid_at") == paid_at
    pledges = bo.client.get("{appeal}/pledges")
    expect pledges.text_at("items.0.paid_at") == paid_at
    expect not pledges.json_at("items.1").contains("paid_at")
    expect bo.client.get("{appeal}/pledges/1").text_at("paid_at") == paid_at
    expect ann.agree(appeal, 1).text_at("pledge.paid_at") == paid_at
    expect paged_ids(bo.client, "{appeal}/pledges?status=suspended") == [[1, 2]]
    expect fund_cents(appeal)[1] == (0, 0, 0)
    refused = ann.client.delete("{appeal}/pledges/1")
    expect refused.status() == 409 and refused.text_at("code") == "already_due"

    preview = bo.client.get("{appeal}/preview?fund_id={library_id}&cents=10000")
    restored = give(appeal, library_id, 10_000)
    for (reply, was_paid) in [(first, false), (preview, true), (restored, true)] {
      expect released_ids(reply) == [1, 2]
      expect reply.json_at("released.0.already_paid") == "{was_paid}"
      expect reply.json_at("released.1.already_paid") == "false"
    }

    expect paged_ids(admin(), "{appeal}/due?status=due") == [[2]]
    expect fund_cents(appeal)[1] == (0, 5100, 5000)
  })
}

test "taking the mark off a suspended pledge doesn't make it due, and lets its donor withdraw it" {
  with_server(() => {
    (appeal, ann, _) = add_two_due()
    _ = mark_paid(appeal, 1)
    _ = void(appeal, 1)
    expect take_mark_off(appeal, 1).status() == 204
    due = admin().get("{appeal}/due")
    expect due.text_at("items.0.status") == "suspended" and due.json_at("items.0.paid_at") == "null"
    expect fund_cents(appeal) == [(0, 0, 0), (0, 0, 0)]

    expect every_change(ann, appeal, 1) == [200, 204, 204]
    expect mark_paid(appeal, 1).status() == 404 and take_mark_off(appeal, 1).status() == 404
  })
}

test "a paid pledge that outlasts a void stays paid, and its explanation stops counting the gift" {
  with_server(() => {
    (appeal, _, _) = add_two_due()
    paid = mark_paid(appeal, 1).body
    voided = void(appeal, 1, gift_body(library_id, 6_000_000))
    expect voided.json_at("suspended") == "[]" and released_ids(voided).is_empty()
    expect paid.contains("has 50,000.00")
    expect admin().get("{appeal}/due").json_at("items.0")
      == paid.replace("has 50,000.00", "has 60,000.00")
  })
}

test "staff who have used up their own pledge writes can still mark a pledge, and take that off" {
  set_time_limit(5m)
  with_server(() => {
    (appeal, _, _) = add_two_due()
    sam = add_donor("Sam", "staff")
    expect List.filled_by(520, _ => sam.agree(appeal, 1).status()).has(429)
    for _ in 0..3 {
      expect sam.client.put("{appeal}/pledges/1/payment", "").status() == 200
      expect sam.client.delete("{appeal}/pledges/1/payment").status() == 204
    }
  })
}

test "a pledge gains its explanation and then its mark, and each says why it can't be withdrawn" {
  with_server(() => {
    (appeal, ann) = (add_library_and_roof(), add_donor("Ann"))
    _ = ann.pledge(appeal, roof_id, 5000, if_fund_reaches(library_id, 10_000))
    pledge = "{appeal}/pledges/1"
    fields: List<Text> = [
      "id", "donor_id", "donor_name", "fund_id", "cents", "condition", "is_agreed", "status",
    ]
    expect field_names(ann.client.get(pledge)) == fields

    _ = give(appeal, library_id, 10_000)
    expect field_names(ann.client.get(pledge)) == fields + ["explanation"]
    expect_conflict(ann.client.delete(pledge), "The pledge has fallen due.")

    _ = mark_paid(appeal, 1)
    expect field_names(ann.client.get(pledge)) == fields + ["explanation", "paid_at"]
    expect_conflict(ann.client.delete(pledge), "The pledge has been paid.")

    _ = void(appeal, 1)
    expect_conflict(ann.client.delete(pledge), "The pledge has been paid.")
    smallest = ann.client.get("{appeal}/smallest-gifts")
    expect smallest.int_at("items.0.cents") == 10_000
    expect smallest.int_at("items.0.released_cents") == 5000
  })
}

// ## In drawn stories

data Billed is Json { pledge_id: Int }

test "a cheque can be marked once its pledge has fallen due, and that pledge is never billed again" {
  set_time_limit(5m)
  var restored = 0
  for seed in 0..8 {
    with_server(() => {
      var story = Story(), paid = Set<Int>()
      for turn in paying_turns(seed, 40) {
        write = story.write_for(turn)
        path = copy story.books.appeals[write.appeal].path
        outcome = story.send(write)
        _ = story.books.apply(write)
        match write.action {
          :mark(id) => {
            pledge = admin().get("{path}/pledges/{id}")
            if pledge.status() == 200 and pledge.text_at("status") != "waiting" { paid.add(id) }
          }
          :unmark(id) => if outcome.status == 204 { _ = paid.swap_remove(id) }
          else => {}
        }

        bills = json.decode<List<Billed>>(admin().get("{path}/due?status=due").json_at("items"))
        expect not bills.any(bill => paid.has(bill.pledge_id))
        for each in outcome.released { expect each.already_paid == paid.has(each.pledge_id) }
        restored += outcome.released.count(each => each.already_paid)
      }
    })
  }

  expect restored > 5
}
