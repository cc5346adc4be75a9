// How accounts are added and their tokens issued. These are the only writes to either table.
part of access

// This is private, so that `add_account` and `set_token` are the only ways to write an account.
fn Inspector.writable_accounts(self) -> sql.Writable<Accounts, sql.Everyone> {
  Accounts.whole().for_staff(@staff)
}

// Only the admin may add an inspector, or manage another's account.
fn Inspector.check_manages(self, role: Role) {
  if role is :inspector and @id() != admin_id { fail error.forbidden() }
}

// Returns the new account's number.
pub fn Inspector.add_account(self, edit tx: Tx, name: Str, role: Role) -> Int {
  claim if succeeds { role is :broker or @id() == admin_id }

  @check_manages(role)
  row.required(
    tx.execute_one<Int>(
      "insert into {@writable_accounts()} (name, role) values ({name}, {role}) returning id"
    )
  )
}

pub type IssuedTokens {}
IssuedTokens is tables.Shared { name = "issued_token" }

pub fn issued_tokens(_: Staff<User>, account: Int) -> sql.Rows<IssuedTokens> {
  IssuedTokens.rows().where("account_id = {account}").read_only()
}

// Waits for any change that's being made with the account's last token, and records who took the
// new one.
pub fn Inspector.set_token(self, edit tx: Tx, account: Int, hash: [u8; 32]) {
  if account == admin_id {
    fail error.conflict("to replace the admin's token, change ADMIN_TOKEN", code: "admin_token")
  }

  if account != @id() { @check_manages(role_of(@staff, edit tx, account)) }
  tx.lock(error.found(owned.owner_by_row_in(edit tx, Accounts.whole(), "id", account)))
  tx.must_change("update {@writable_accounts()} set token_hash = {hash} where id = {account}")
  tx.execute("""
    insert into {IssuedTokens.rows()} (account_id, token_hash, issued_by)
    values ({account}, {hash}, {@id()})
    """)
}
