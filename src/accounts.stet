// Inspectors add brokers' accounts and hand out their tokens. The admin does that for inspectors.
import json { Json }
import sql { Row }
import server/auth
import server/db { Page, Tx }
import server/http { Created, Staff }
import server/verbs { Verbs }
import ./access { Inspector, Role, User }
import ./api { Added, Paging }
import ./input { NoBody }

pub fn add_routes(edit router: http.Router<User>) {
  router.change("POST /accounts", add_account)
  router.read("GET /accounts", list_accounts)

  // A token is never stored, so a retry can't be sent the same one. It gets a new one.
  router.change("POST /accounts/:id/token", replace_token, key: :ignored)
  router.query("GET /accounts/:id/tokens", list_tokens)
}

type Name = Text where 1 <= it.char_count() <= 100

data NewAccount is Json { name: Name, role: Role }

fn add_account(inspector: Inspector, edit tx: Tx, new: NewAccount) -> Created<Added> {
  Created(Added { id: inspector.add_account(edit tx, new.name, new.role) })
}

data Account is Json, Row { id: Int, name: Text, role: Role }

fn list_accounts(inspector: Staff<User>, paging: Paging) -> Page<Account> {
  db.page<Account>(access.accounts(inspector), "id", paging.page())
}

// The account's last token stops working.
fn replace_token(inspector: Inspector, edit tx: Tx, id: Int, _: NoBody) -> http.Response {
  token = auth.new_token()
  inspector.set_token(edit tx, id, token.hash)
  http.json_with_token(201, "token", token)
}

// An account's records get their ids under its lock, so those are in the order of its tokens.
data IssuedToken is Row { id: Int = 0, issued_by: Int, issued_at: Moment }
IssuedToken is Json { skip id }

fn list_tokens(inspector: Staff<User>, edit tx: Tx, id: Int, paging: Paging) -> Page<IssuedToken> {
  _ = access.role_of(inspector, edit tx, id)  // This makes an unknown account a 404.
  tx.page<IssuedToken>(access.issued_tokens(inspector, id), "id", paging.page())
}
