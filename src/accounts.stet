// Staff add accounts, and hand out their tokens.
import error
import json { Json }
import sql { Row }
import server/auth
import server/db { Page, Tx }
import server/http { Created, Staff }
import server/row
import ./access { Person, Role, StaffWriter, User }
import ./inputs { Name, Paging }
import ./strict { Routes }

pub fn add_routes(edit routes: any Routes of User) {
  strict.change(edit routes, "POST /accounts", add_account)
  strict.read(edit routes, "GET /accounts", list_accounts)

  // A token is never stored, so a retry can't be sent the same one. It gets a new one.
  strict.change(edit routes, "POST /accounts/:id/token", replace_token, key: :ignored)
}

data NewAccount is Json { name: Name, role: Role }
data Added is Json, Row { id: Int }

fn add_account(by: StaffWriter, edit tx: Tx, new: NewAccount) -> Created<Added> {
  Created(row.required(tx.execute_one<Added>("""
    insert into {access.accounts_for_staff(by.staff)} (name, role) values ({new.name}, {new.role})
    returning *
    """)))
}

data Account is Json, Row { id: Int, name: Text, role: Role }

fn list_accounts(staff: Staff<User>, paging: Paging) -> Page<Account> {
  db.page<Account>(access.accounts_for_staff(staff), "id", paging.page())
}

// The account's last token stops working. `must_change` fails with 404 if no row matches.
fn replace_token(by: StaffWriter, edit tx: Tx, id: Int) -> http.Response {
  if id == access.admin_id {
    fail error.conflict("The admin's token is the ADMIN_TOKEN setting.", code: "admin_token")
  }

  token = auth.new_token()
  tx.must_change(
    "update {access.accounts_for_staff(by.staff)} set token_hash = {token.hash} where id = {id}"
  )
  http.json_with_token(201, "token", token)
}

// Fails with 400 unless a donor that a request names has an account.
pub fn require_donor(edit tx: Tx, id: Int) {
  error.check(
    tx.find<Person>(access.people(), id) is not none,
    "There's no such donor.",
    code: "unknown_donor",
  )
}
