// Staff set up an appeal.
import json { Json }
import sql { Row }
import server/db { Tx }
import server/http { Created, Staff }
import server/row
import server/row_ids { Id }
import server/verbs { Verbs }
import ./access { Appeals }

pub fn add_routes(edit router: http.Router<Text>) { router.change("POST /appeals", add_appeal) }

type Name = Text where 1 <= it.char_count() <= 100

data NewAppeal is Json { name: Name }
data AppealView is Json, Row { id: Id<Appeals>, name: Text }

fn add_appeal(staff: Staff<Text>, edit tx: Tx, new: NewAppeal) -> Created<AppealView> {
  Created(
    row.required(
      tx.execute_one<AppealView>(
        "insert into {access.appeals_for_staff(staff)} (name) values ({new.name}) returning *"
      )
    )
  )
}
