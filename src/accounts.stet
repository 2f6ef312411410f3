// Breeders add and list accounts, and hand out their tokens.
import error
import json { Json }
import sql { Row }
import server/auth
import server/db { Page, Tx }
import server/http { Created }
import server/owned
import server/row
import server/verbs { Verbs }
import ./access { Breeder, Role }
import ./names { Name }

pub fn add_routes(edit router: http.Router<Text>) {
  router.read("GET /accounts", list_accounts)
  router.change("POST /accounts", add_account)

  // A token is never stored, so a retry can't be sent the same one. It gets a new one.
  router.change("POST /accounts/:id/token", replace_token, key: :ignored)
}

data Account is Json, Row { id: Int, name: Name, role: Role }

fn list_accounts(breeder: Breeder, paging: owned.Wanted<500>) -> Page<Account> {
  db.page<Account>(access.accounts(breeder), "id", paging.page())
}

data NewAccount is Json { name: Name, role: Role }
data Added is Json, Row { id: Int }

fn add_account(breeder: Breeder, edit tx: Tx, new: NewAccount) -> Created<Added> {
  names.check_new(new.name)
  Created(row.required(tx.execute_one<Added>("""
    insert into {access.editable_accounts(breeder)} (name, role) values ({new.name}, {new.role})
    returning *
    """)))
}

// The account's last token stops working. `must_change` fails with 404 if no row matches.
fn replace_token(breeder: Breeder, edit tx: Tx, id: Int) -> http.Response {
  if id == access.admin_id {
    fail error.conflict("The admin's token is changed by setting ADMIN_TOKEN.", code: "admin")
  }

  token = auth.new_token()
  tx.must_change(
    "update {access.editable_accounts(breeder)} set token_hash = {token.hash} where id = {id}"
  )
  http.json_with_token(201, "token", token)
}
