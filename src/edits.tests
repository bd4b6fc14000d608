import ./renames { NameTaken }
import ./samples { bank, catalog_of, service }

fn renaming(from: Name, to: Name) -> Edit { :rename(Rename { from, to, admin: none }) }

test "a rename's old name has to be declared, and then its new one mustn't be" {
  before = catalog_of([("pay", service()), ("nip", bank())])
  expect renaming("nobody", each("pay", "nobody", "bank")).check_names(before) fails Undeclared {}

  name: Name = each("pay", "nip")
  expect renaming("nip", name).check_names(before) succeeds
  expect renaming("nip", name).into_change(before) fails NameTaken { name }
}
