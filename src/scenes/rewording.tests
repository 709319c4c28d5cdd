// What a void does to the explanations of pledges that stay due.
import keys
import server/scenarios
import ../books { Book }
import ../scene {
  add_donor, add_five_donors, add_library_and_roof, admin, explanations, gift_body, give,
  give_and_void_a_cent, if_donor_gives, if_fund_reaches, if_trustees_give, library_id, released_ids,
  roof_id, void, with_server,
}
import ../story { Story, busy_turns }
import ../wording

with scenarios
with Keys, keys.KeyChecks = scene.test_keys()

// What follows these words in each explanation.
fn endings(appeal: Str, after: Str) -> List<Text> {
  explanations(appeal).values().map(words => copy (words.cut_text(after).1 else panic("{words}")))
}

test "a pledge that stays due keeps its entry, and its explanation stops counting the void gift" {
  with_server(() => {
    (appeal, ann) = (add_library_and_roof(), add_donor("Ann"))
    _ = ann.pledge(appeal, roof_id, 7000, if_fund_reaches(library_id, 10_000))
    for cents in [50_000, 12_000] { _ = give(appeal, library_id, cents) }
    before = admin().get("{appeal}/due")
    expect before.text_at("items.0.status") == "due"
    expect before.json_at("items.0.restored_at") == "null"

    voided = void(appeal, 1)
    expect voided.json_at("suspended") == "[]" and released_ids(voided).is_empty()
    expect before.body.contains("has 500.00")
    expect admin().get("{appeal}/due").body == before.body.replace("has 500.00", "has 120.00")
  })
}

test "a void leaves other funds' figures alone, and gives all that its own fund has raised" {
  with_server(() => {
    (appeal, ann, bo, cy) =
      (add_library_and_roof(), add_donor("Ann"), add_donor("Bo"), add_donor("Cy"))
    _ = give(appeal, library_id, 10_000)
    _ = ann.pledge(appeal, library_id, 5000, if_fund_reaches(library_id, 10_000))
    _ = bo.pledge(appeal, roof_id, 100, if_fund_reaches(library_id, 15_000))
    _ = cy.pledge(appeal, library_id, 700, if_fund_reaches(library_id, 10_000))
    expect endings(appeal, "that fund has ") == ["100.00.", "150.00.", "150.00."]

    before = admin().get("{appeal}/due").body
    give_and_void_a_cent(appeal, roof_id)
    expect admin().get("{appeal}/due").body == before
    give_and_void_a_cent(appeal, library_id)
    expect endings(appeal, "that fund has ") == ["107.00.", "157.00.", "150.00."]
  })
}

test "an explanation names the pledge that set it off until that one is suspended" {
  with_server(() => {
    (appeal, ann, bo, cy) =
      (add_library_and_roof(), add_donor("Ann"), add_donor("Bo"), add_donor("Cy"))
    _ = ann.pledge(appeal, roof_id, 5000, if_fund_reaches(library_id, 10_000))
    _ = cy.pledge(appeal, library_id, 700, if_donor_gives(ann.id))
    _ = bo.pledge(appeal, library_id, 100, if_fund_reaches(roof_id, 5000))
    expect released_ids(give(appeal, library_id, 10_000)) == [1, 2, 3]
    _ = give(appeal, roof_id, 6000, ann.id)

    give_and_void_a_cent(appeal, library_id)
    expect explanations(appeal)[1].ends_with("that fund has 108.00.")
    for id in [2, 3] {
      expect explanations(appeal)[id].ends_with("set off by Ann's pledge 1.")
    }

    expect void(appeal, 1).json_at("suspended") == "[1]"
    expect explanations(appeal).values() == [
      "Cy's pledge of 7.00 to Library falls due because Ann has given.",
      "Bo's pledge of 1.00 to Library falls due because it waited for Roof to reach 50.00, and without it that fund has 60.00.",
    ]

    for at in 1..3 {
      expect admin().get("{appeal}/due").int_at("items.{at}.round") == 2
    }
  })
}

test "new words still say that a circle released a pledge, and drop a trustee with their last gift" {
  with_server(() => {
    (ann, bo, cy, di, ed) = add_five_donors()
    appeal = add_library_and_roof([di.id, ed.id])
    for at, donor in [ann, bo] {
      _ = donor.pledge(appeal, library_id, 10_000, if_fund_reaches(library_id, 10_000))
      _ = donor.agree(appeal, at + 1)
    }

    _ = give(appeal, library_id, 500)
    _ = void(appeal, 1, gift_body(library_id, 300))
    expect admin().get("{appeal}/due").json_at("items.0.in_circle") == "true"
    expect explanations(appeal)[1]
      == "Ann's pledge of 100.00 to Library falls due because it waited for Library to reach 100.00, and without it that fund has 103.00. It was released once a circle's donors had all agreed."

    _ = cy.pledge(appeal, roof_id, 2000, if_trustees_give(1))
    gifts = [di, di, ed].map(donor => give(appeal, roof_id, 100, donor.id).int_at("gift.id"))
    _ = void(appeal, gifts[0])
    expect explanations(appeal)[3].ends_with("1 trustee to give, and Di has.")
    _ = void(appeal, gifts[1])
    expect explanations(appeal)[3].ends_with("1 trustee to give, and Ed has.")
  })
}

test "a trustee's own pledge stops naming them once their gift is void" {
  with_server(() => {
    (di, ed) = (add_donor("Di"), add_donor("Ed"))
    appeal = add_library_and_roof([di.id, ed.id])
    _ = di.pledge(appeal, roof_id, 2000, if_trustees_give(1))
    for donor in [di, ed] { _ = give(appeal, library_id, 100, donor.id) }
    expect endings(appeal, "to give, and ") == ["Di has."]
    _ = void(appeal, 1)
    expect endings(appeal, "to give, and ") == ["Ed has."]
  })
}

test "a long list of trustees is in the order of their accounts, before a void and after it" {
  with_server(() => {
    trustees = ["Ann", "Bo", "Cy", "Di", "Ed", "Fay", "Gus"].map(name => add_donor(name))
    appeal = add_library_and_roof(trustees.map(trustee => trustee.id))
    for trustee in trustees.reversed() { _ = give(appeal, library_id, 100, trustee.id) }
    _ = trustees[0].pledge(appeal, roof_id, 500, if_trustees_give(5))
    expect explanations(appeal)[1]
      == "Ann's pledge of 5.00 to Roof falls due because it waited for 5 trustees to give, and Ann, Bo, Cy, Di, Ed and 2 more have."

    expect void(appeal, 6).int_at("gift.donor_id") == trustees[1].id
    expect endings(appeal, "to give, and ") == ["Ann, Cy, Di, Ed, Fay and 1 more have."]
  })
}

// ## In drawn stories

// No explanation counts more than now stands, and one that `is_fresh` counts all of it.
fn check_words(book: Book, id: Int, words: Str, is_fresh: Bool) {
  pledge = book.world.pledge(id)
  given = book.world.given_by_others(book.due_ids(), pledge)
  for part in words.split_text("'s pledge ").list()[1..] {
    other = part.split_in(ascii_set(" ,.")).first()?.to_int() else continue
    expect book.due_ids().has(other) and not is_fresh
  }

  match pledge.condition {
    :fund_reaches(fund, _) => {
      figure = (words.cut_text("that fund has ").1 else panic("{words}")).cut(' ').0
      cents = figure.replace(".", "").to_int() else panic("{words}")
      total = given.filter(gift => gift.fund == fund).sum(gift => Int(gift.cents))
      expect if is_fresh { cents == total } else { cents <= total }
    }
    :trustees_give(_) => {
      names = (words.cut_text("to give, and ").1 else panic("{words}")).cut('.').0
      for who in book.world.trustees {
        (is_named, has_given) =
          (names.contains(wording.donor_name(who)), given.any(gift => gift.donor == who))
        expect if is_fresh { is_named == has_given } else { has_given or not is_named }
      }
    }
    :donor_gives(who) => expect given.any(gift => gift.donor == who)
  }
}

test "whatever a void writes of a pledge that stays due is true, and what it leaves counts nothing lost" {
  set_time_limit(5m)
  var rewritten = 0
  for seed in 0..16 {
    with_server(() => {
      var story = Story()
      for turn in busy_turns(seed, 50, has_voids: true) {
        write = story.write_for(turn)
        (:void(gift_id, _) | :amend(gift_id, _, _)) = write.action else {
          _ = story.carry_out(write)
          continue
        }

        before = explanations(story.books.appeals[write.appeal].path)
        if story.carry_out(write) != 200 { continue }
        book = story.books.appeals[write.appeal]
        voided = book.gifts.first_where(each => each.id == gift_id) else panic("it was recorded")
        for id, words in explanations(book.path) {
          is_fresh = before.get(id) is some(was)
            and (was != words or book.world.pledge(id).condition.gauge() == :fund(voided.gift.fund))
          check_words(book, id, words, is_fresh)
          if is_fresh { rewritten += 1 }
        }
      }
    })
  }

  expect rewritten > 50
}
