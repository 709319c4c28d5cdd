// Following a list from page to page.
import keys
import server/scenarios
import ../scene {
  Numbered, OfCents, add_appeal, add_circle, add_donor, add_fund, admin, give, if_fund_reaches,
  paged_cents, paged_ids, pages, with_server,
}

with scenarios
with Keys, keys.KeyChecks = scene.test_keys()

test "each list's pages show every row once, in order, and none of another appeal's" {
  with_server(() => {
    (ann, bo) = (add_donor("Ann"), add_donor("Bo"))
    appeals = [add_appeal(), add_appeal(), add_appeal()]
    appeal = appeals[0]

    // The two appeals take turns, so neither's ids are consecutive. Each gift releases one pledge.
    for n in 1..=6 {
      for path in appeals[..2] {
        (fund, donor) = (add_fund(path, "Fund {n}"), if n % 3 == 0 { bo } else { ann })
        _ = donor.pledge(path, fund, 10 + n, if_fund_reaches(fund, 1))
        _ = donor.pledge(path, fund, 20 + n, if_fund_reaches(fund, 100 + n))
        _ = give(path, fund, 10 - n, donor.id)
      }
    }

    expect paged_ids(admin(), "/accounts") == [[1, 2], [3]]
    expect paged_ids(bo.client, "/appeals") == [[1, 2], [3]]
    expect paged_ids(bo.client, "{appeal}/funds") == [[1, 3], [5, 7], [9, 11]]
    expect paged_cents(admin(), "{appeal}/gifts") == [9, 8, 7, 6, 5, 4]
    expect paged_cents(ann.client, "{appeal}/gifts") == [9, 8, 6, 5]
    expect paged_cents(bo.client, "{appeal}/due") == [11, 12, 13, 14, 15, 16]
    expect paged_cents(bo.client, "{appeal}/pledges")
      == [11, 21, 12, 22, 13, 23, 14, 24, 15, 25, 16, 26]
    expect paged_cents(ann.client, "{appeal}/pledges?donor_id={bo.id}") == [13, 23, 16, 26]
    expect paged_cents(bo.client, "{appeal}/smallest-gifts") == [81, 82, 83, 84, 85, 86]
  })
}

test "a cascade that spans pages is listed as it fell, though more falls due between them" {
  with_server(() => {
    (appeal, ann) = (add_appeal(), add_donor("Ann"))
    library = add_fund(appeal, "Library")

    // One cent sets off the first five, and the last of them to be entered goes first.
    for (cents, goal) in [(1, 15), (2, 13), (3, 10), (4, 6), (5, 1), (6, 100), (7, 200)] {
      _ = ann.pledge(appeal, library, cents, if_fund_reaches(library, goal))
    }

    _ = give(appeal, library, 1)
    due = pages<OfCents>(ann.client, "{appeal}/due", 2, () => { _ = give(appeal, library, 100) })
    expect due.map(page => page.map(item => item.cents)) == [[5, 4], [3, 2], [1, 6], [7]]
  })
}

test "a withdrawal between pages doesn't make the next one skip a pledge" {
  with_server(() => {
    (appeal, ann, _, _) = add_circle()
    listed = pages<Numbered>(ann.client, "{appeal}/pledges", 1, () => {
      _ = ann.client.delete("{appeal}/pledges/1")
    })

    expect listed.map(page => page[0].id) == [1, 2, 3]
  })
}

test "a page has up to 100 items, or 20 smallest gifts, and an altered cursor is refused" {
  with_server(() => {
    appeal = add_appeal()
    for (list, most) in [
      ("funds", 100),
      ("gifts", 100),
      ("pledges", 100),
      ("due", 100),
      ("smallest-gifts", 20),
    ] {
      expect admin().get("{appeal}/{list}?limit={most}").status() == 200
      for query in ["limit={most + 1}", "limit=0", "after=nonsense"] {
        expect admin().get("{appeal}/{list}?{query}").status() == 400
      }
    }
  })
}
