// Staff set up an appeal with its trustees, and anyone who's signed in can look it up.
import error
import json { Json }
import sql { Row }
import server/db { Page, Tx }
import server/http { Created, SignedIn }
import server/row
import server/row_ids { Id }
import ./access { Appeals, Person, StaffWriter, User }
import ./inputs { Name, Paging }
import ./strict { Routes }

pub fn add_routes(edit routes: any Routes of User) {
  strict.change(edit routes, "POST /appeals", add_appeal)
  strict.read(edit routes, "GET /appeals", list_appeals)
  strict.query(edit routes, "GET /appeals/:appeal", show_appeal)
}

type TrusteeIds = List<Int> where it.size <= 200

data NewAppeal is Json { name: Name, trustee_ids: TrusteeIds = [] }
data Summary is Json, Row { id: Id<Appeals>, name: Text }
data AppealView is Json { id: Id<Appeals>, name: Text, trustees: List<Person> }

// The trustees are fixed here, since changing them would change what donors have promised.
fn add_appeal(staff: StaffWriter, edit tx: Tx, new: NewAppeal) -> Created<AppealView> {
  trustees =
    tx.all<Person>("select * from {access.people()} where id = any({new.trustee_ids}) order by id")
  error.check(
    trustees.size == new.trustee_ids.size,
    "Each trustee has to be an account, and be listed once.",
    code: "unknown_trustee",
  )

  added = row.required(
    tx.execute_one<Summary>(
      "insert into {access.appeals_for_staff(staff)} (name) values ({new.name}) returning *"
    )
  )
  for trustee in trustees {
    tx.execute("""
      insert into {access.trustees_for_staff(staff)} (appeal_id, donor_id)
      values ({added.id}, {trustee.id})
      """)
  }

  Created(AppealView { id: added.id, name: added.name, trustees })
}

fn list_appeals(_: SignedIn<User>, paging: Paging) -> Page<Summary> {
  db.page<Summary>(access.appeals(), "id", paging.page())
}

fn show_appeal(_: SignedIn<User>, edit tx: Tx, appeal: Int) -> AppealView {
  Summary { id, name } = error.found(tx.find<Summary>(access.appeals(), appeal))
  trustees = tx.all<Person>("""
    select * from {access.people()}
    where id in (select donor_id from {access.trustees(appeal)}) order by id
    """)
  AppealView { id, name, trustees }
}
