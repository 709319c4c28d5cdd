// What could still unlock. These routes save nothing. Each reads the appeal at one moment, and
// gives its connection back before it computes.
import json { Json }
import server/db
import server/http { SignedIn }
import server/verbs { Verbs }
import ./access
import ./circles
import ./ledger
import ./rules { Pledge }

pub fn add_routes(edit router: http.Router<Text>) {
  router.read("GET /appeals/:appeal/circles", list_circles)
}

data Circle is Json { pledge_ids: List<Int>, cents: Int, donor_ids_yet_to_agree: List<Int> }
data Circles is Json { items: List<Circle> }

fn list_circles(_: SignedIn<Text>, request: http.Request, appeal: Int) -> Circles {
  loaded = db.snapshot(tx => {
    access.require_appeal(edit tx, appeal)
    ledger.load(edit tx, appeal)
  })

  found = request.compute(() => circles.find(loaded.appeal, loaded.due))
  Circles { items: found.map(circle => circle_of(circle.map(at => loaded.appeal.pledges[at]))) }
}

fn circle_of(pledges: [Pledge]) -> Circle {
  undecided = pledges.filter(pledge => not pledge.is_agreed).map(pledge => pledge.donor)
  Circle {
    pledge_ids: pledges.map(pledge => pledge.id),
    cents: pledges.sum(pledge => Int(pledge.cents)),
    donor_ids_yet_to_agree: Set.of(undecided).keys().sorted(),
  }
}
