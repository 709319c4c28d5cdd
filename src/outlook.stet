// What could still unlock. These routes save nothing. Each reads the appeal at one moment, and
// gives its connection back before it computes.
import json { Json }
import server/db { Page, Tx }
import server/http { MaybeStaff, SignedIn }
import server/owned
import ./access { User }
import ./accounts
import ./cascade
import ./circles
import ./funds { Fund }
import ./ledger { Loaded }
import ./rules { Cents, Gift, Pledge }
import ./settling { Release }
import ./strict { Routes }
import ./tipping

pub fn add_routes(edit routes: any Routes of User) {
  strict.read(edit routes, "GET /appeals/:appeal/circles", list_circles)
  strict.read(edit routes, "GET /appeals/:appeal/preview", preview_gift)
  strict.read(edit routes, "GET /appeals/:appeal/smallest-gifts", list_smallest_gifts)
}

// ## Circles

data Circle is Json { pledge_ids: List<Int>, cents: Int, donor_ids_yet_to_agree: List<Int> }
data Circles is Json { items: List<Circle> }

fn list_circles(_: SignedIn<User>, request: http.Request, appeal: Int) -> Circles {
  loaded = db.snapshot(tx => {
    access.require_appeal(edit tx, appeal)
    ledger.load(edit tx, appeal)
  })

  found = request.compute(() => circles.find(loaded.appeal, loaded.due))
  Circles { items: found.map(circle => circle_of(circle.map(at => loaded.appeal.pledges[at]))) }
}

fn circle_of(pledges: [Pledge]) -> Circle {
  undecided = pledges.filter(pledge => not pledge.is_agreed).map(pledge => pledge.donor)
  Circle {
    pledge_ids: pledges.map(pledge => pledge.id),
    cents: pledges.sum(pledge => Int(pledge.cents)),
    donor_ids_yet_to_agree: Set.of(undecided).keys().sorted(),
  }
}

// ## One more gift

fn check_giver(edit tx: Tx, user: MaybeStaff<User>, donor_id: Int?) {
  id = donor_id else return
  access.require_self_or_staff(user, id)
  accounts.require_donor(edit tx, id)
}

data Proposed is http.Query { fund_id: Int, cents: Cents, donor_id: Int? = none }
data Preview is Json { released_cents: Int, released: List<Release> }

fn preview_gift(
  user: MaybeStaff<User>,
  request: http.Request,
  appeal: Int,
  proposed: Proposed,
) -> Preview {
  (loaded, names) = db.snapshot(tx => {
    access.require_appeal(edit tx, appeal)
    _ = funds.require_fund(edit tx, appeal, proposed.fund_id)
    check_giver(edit tx, user, proposed.donor_id)
    (ledger.load(edit tx, appeal), ledger.load_names(edit tx, appeal))
  })

  gift = Gift { donor: proposed.donor_id, fund: proposed.fund_id, cents: proposed.cents }
  released = request.compute(() => {
    after = loaded.appeal.with_gift(gift)
    rounds = cascade.follow(after, loaded.due)
    settling.releases_of(after, loaded.due, rounds, loaded.standings, names)
  })

  Preview { released_cents: released.sum(release => release.cents), released }
}

data Giver is http.Query { donor_id: Int? = none }

// `cents` is null if no gift to the fund would release anything.
data SmallestGift {
  fund_id: Int,
  fund_name: Text,
  cents: Int? = none,
  released_cents: Int = 0,
  released_pledge_ids: List<Int> = [],
}

SmallestGift is Json { writes_null = true }

// Each fund takes a search and a cascade, so these pages are shorter than others.
fn list_smallest_gifts(
  user: MaybeStaff<User>,
  request: http.Request,
  appeal: Int,
  giver: Giver,
  paging: owned.Wanted<20>,
) -> Page<SmallestGift> {
  (page, loaded) = db.snapshot(tx => {
    access.require_appeal(edit tx, appeal)
    check_giver(edit tx, user, giver.donor_id)
    (tx.page<Fund>(access.funds(appeal), "id", paging.page()), ledger.load(edit tx, appeal))
  })

  items = request.compute(() => page.items.map(fund => smallest_gift(loaded, fund, giver.donor_id)))
  Page { items, next: page.next }
}

fn smallest_gift(loaded: Loaded, fund: Fund, donor: Int?) -> SmallestGift {
  // A gift that's shown does release something.
  claim (result.cents is none) == result.released_pledge_ids.is_empty()

  // It's the amount that's shown which is enough, and no smaller one is.
  claim every cents: Cents {
    if cents <= (result.cents else rules.max_cents) {
      tipping.is_too_little(loaded.appeal, loaded.due, Gift { donor, fund: fund.id.value, cents })
        == (result.cents != some(Int(cents)))
    }
  }

  claim if result.cents is some(cents) { 1 <= cents <= rules.max_cents }

  Loaded { appeal, due, .. } = loaded
  (fund_id, fund_name) = (fund.id.value, fund.name)
  cents = tipping.smallest_gift(appeal, due, fund_id, donor)
    else return SmallestGift { fund_id, fund_name }

  gift = Gift { donor, fund: fund_id, cents }
  after = appeal.with_gift(gift)
  proof tipping.unsettles(appeal, due, gift, after)
  rounds = cascade.follow(after, due)
  released = rounds.flat_map(round => round.pledges.map(at => appeal.pledges[at]))
  prove rounds.size > 0 and rounds[rounds.size - 1].pledges.size > 0
  SmallestGift {
    fund_id,
    fund_name,
    cents,
    released_cents: released.sum(pledge => Int(pledge.cents)),
    released_pledge_ids: released.map(pledge => pledge.id),
  }
}
