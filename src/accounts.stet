// An admin adds accounts, and hands out their tokens.
import error
import json { Json }
import server/auth
import server/db { Tx }
import server/http { Created }
import server/row
import server/verbs { Verbs }
import ./access { Role, Volunteer }
import ./api { Added }

pub fn add_routes(edit router: http.Router<Text>) {
  claim before http.Router.adds(_, route, _) { route.entry is :staff or not route.writes }

  router.change("POST /accounts", add_account)

  // A token is never stored, so a retry can't be sent the same one. It gets a new one.
  router.change("POST /accounts/:id/token", replace_token, key: :ignored)
}

type Name = Text where 1 <= it.char_count() <= 100

data NewAccount is Json { name: Name, role: Role }

fn add_account(caller: Volunteer, edit tx: Tx, new: NewAccount) -> Created<Added> {
  accounts = access.accounts_for_admin(caller)
  Created(
    row.required(
      tx.execute_one<Added>(
        "insert into {accounts} (name, role) values ({new.name}, {new.role}) returning *"
      )
    )
  )
}

// The account's last token stops working.
fn replace_token(caller: Volunteer, edit tx: Tx, id: Int) -> http.Response {
  accounts = access.accounts_for_admin(caller)
  if id == access.first_admin_id {
    fail error.conflict(
      "To replace this account's token, change ADMIN_TOKEN.",
      code: "token_is_a_setting",
    )
  }

  token = auth.new_token()
  tx.must_change("update {accounts} set token_hash = {token.hash} where id = {id}")
  http.json_with_token(201, "token", token)
}
