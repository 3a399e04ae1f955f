// Partners add accounts, and hand out their tokens.
import json { Json }
import sql { Row }
import server/db { Tx }
import server/http { Created }
import server/row
import server/row_ids { Id }
import server/verbs { Verbs }
import ./access { Accounts, Partner, Role }
import ./values { Name }

pub fn add_routes(edit router: http.Router<Text>) { router.change("POST /accounts", add_account) }

data Account is Json, Row { id: Id<Accounts>, name: Text, role: Role }
data NewAccount is Json { name: Name, role: Role }

fn add_account(partner: Partner, edit tx: Tx, new: NewAccount) -> Created<Account> {
  Created(row.required(tx.execute_one<Account>("""
    insert into {access.all_accounts(partner)} (name, role) values ({new.name}, {new.role})
    returning *
    """)))
}
