// Partners add accounts, hand out their tokens and set developers' rates.
import error
import json { Json }
import sql { Row }
import server/auth
import server/db { Page, Tx }
import server/http { Created }
import server/row
import server/row_ids { Id }
import server/verbs { Verbs }
import ./access { Accounts, Bearer, Partner, Role }
import ./no_body { NoBody }
import ./values { HourlyRate, Money, Name, Paging }

pub fn add_routes(edit router: http.Router<Bearer>) {
  router.change("POST /accounts", add_account)
  router.read("GET /accounts", list_accounts)
  router.change("PUT /accounts/:id/rate", set_rate)

  // A token is never stored, so a retry can't be sent the same one. It gets a new one.
  router.change("POST /accounts/:id/token", replace_token, key: :ignored)
  router.change("DELETE /accounts/:id/token", revoke_token)
}

data Account is Json, Row {
  id: Id<Accounts>,
  name: Text,
  role: Role,
  hourly_rate: Money?,
  token_issued_by: Int?,
}

data NewAccount is Json { name: Name, role: Role }

fn add_account(partner: Partner, edit tx: Tx, new: NewAccount) -> Created<Account> {
  Created(row.required(tx.execute_one<Account>("""
    insert into {access.all_accounts(partner)} (name, role) values ({new.name}, {new.role})
    returning *
    """)))
}

fn list_accounts(partner: Partner, paging: Paging) -> Page<Account> {
  db.page<Account>(access.all_accounts(partner), "id", paging.page())
}

data NewRate is Json { hourly_rate: HourlyRate }

fn set_rate(partner: Partner, edit tx: Tx, id: Int, new: NewRate) {
  tx.must_change("""
    update {access.all_accounts(partner)} set hourly_rate = {new.hourly_rate}
    where id = {id} and role = 'developer'
    """)
}

fn check_not_admin(id: Int) {
  if id == access.admin_id {
    fail error.conflict("That account's token is the ADMIN_TOKEN setting.", code: "admin_token")
  }
}

// The account's last token stops working.
fn replace_token(partner: Partner, edit tx: Tx, id: Int, _: NoBody) -> http.Response {
  check_not_admin(id)
  token = auth.new_token()
  tx.must_change("""
    update {access.all_accounts(partner)}
    set token_hash = {token.hash}, token_issued_by = {partner.account_id()}
    where id = {id}
    """)

  http.json_with_token(201, "token", token)
}

fn revoke_token(partner: Partner, edit tx: Tx, id: Int, _: NoBody) {
  check_not_admin(id)
  tx.must_change("""
    update {access.all_accounts(partner)} set token_hash = null, token_issued_by = null
    where id = {id}
    """)
}
