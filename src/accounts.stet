// The administrator adds accounts, and hands out their tokens.
import error
import json { Json }
import sql { Row }
import server/auth
import server/db { Page, Tx }
import server/http { Created, Staff }
import server/verbs { Verbs }
import ./access { Role }
import ./places { PlaceName }
import ./queries { Only, Paging }

pub fn add_routes(edit router: http.Router<Text>) {
  router.read("GET /accounts", list_accounts)
  router.change("POST /accounts", add_account)
  router.change("POST /accounts/:id/token", replace_token)
  router.change("DELETE /accounts/:id", remove_account)
}

type Name = Text where 1 <= it.char_count() <= 100

data NewAccount is Json { name: Name, role: Role, town: PlaceName? }
data Account is Json, Row { id: Int, name: Text, role: Role, town: Text? }
data Town is Row { key: Text, name: Text }

fn list_accounts(admin: Staff<Text>, paging: Paging, _: Only<Paging>) -> Page<Account> {
  accounts: sql.Rows<Account> = """
    select account.id, account.name, role, town.name as town
    from {access.accounts_for_admin(admin)}
    left join {access.towns_for_admin(admin)} on town.key = account.town_key
    """
  db.page<Account>(accounts, "id", paging.page())
}

fn add_account(admin: Staff<Text>, edit tx: Tx, new: NewAccount) -> Created<Account> {
  town = town_of(admin, edit tx, new)
  id = tx.execute_one<Int>("""
    insert into {access.accounts_for_admin(admin)} (name, role, town_key)
    values ({new.name}, {new.role}, {town?.key})
    on conflict (name) do nothing returning id
    """)
    else fail error.conflict("an account has that name", code: "name_taken")
  Created(Account { id, name: new.name, role: new.role, town: town?.name })
}

// An official has a town, and nobody else does.
fn town_of(admin: Staff<Text>, edit tx: Tx, new: NewAccount) -> Town? {
  if new.role != :official {
    if new.town is none { return none }
    fail error.with_field(error.bad_request("is only for an official"), "town")
  }

  key = places.key_of(error.check_field("town", new.town, "is needed for an official"))
  found = tx.one<Town>("select key, name from {access.towns_for_admin(admin)} where key = {key}")
  error.check_field("town", found, "hasn't been loaded")
}

// The account's last token stops working.
fn replace_token(admin: Staff<Text>, edit tx: Tx, id: Int) -> http.Response {
  token = auth.new_token()
  tx.must_change(
    "update {access.accounts_for_admin(admin)} set token_hash = {token.hash} where id = {id}"
  )
  http.json_with_token(201, "token", token)
}

fn remove_account(admin: Staff<Text>, edit tx: Tx, id: Int) {
  tx.must_change("delete from {access.accounts_for_admin(admin)} where id = {id}")
}
