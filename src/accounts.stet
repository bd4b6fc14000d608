// Admins add and remove accounts, and hand out their tokens.
import json { Json }
import sql { Row }
import server/auth
import server/db { Page, Tx }
import server/http { Created }
import server/owned
import server/row
import ./access { Admin, Role }

pub data Account is Json, Row { id: Int, name: Text, role: Role }

pub fn list_accounts(admin: Admin, edit tx: Tx, paging: owned.Wanted<100>) -> Page<Account> {
  tx.page<Account>(access.accounts(admin), "id", paging.page())
}

type Name = Text where 1 <= it.char_count() <= 100

pub data NewAccount is Json { name: Name, role: Role }
pub data Added is Json, Row { id: Int }

pub fn add_account(admin: Admin, edit tx: Tx, new: NewAccount) -> Created<Added> {
  Created(row.required(tx.execute_one<Added>("""
    insert into {access.accounts(admin)} (name, role) values ({new.name}, {new.role}) returning *
    """)))
}

pub fn remove_account(admin: Admin, edit tx: Tx, id: Int) {
  tx.must_change("delete from {access.accounts(admin)} where id = {id}")
}

// The account's last token stops working.
pub fn replace_token(admin: Admin, edit tx: Tx, id: Int) -> http.Response {
  token = auth.new_token()
  tx.must_change("update {access.accounts(admin)} set token_hash = {token.hash} where id = {id}")
  http.json_with_token(201, "token", token)
}
