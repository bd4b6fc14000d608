// What a request has to pass once its token and role are known. That comes before its handler runs,
// and before a repeat of a saved change is answered.
part of access

// A token can end while its request's body is arriving, so it's looked up again. A handler that
// reads in a later snapshot has to call `check_token` there too.
fn admit_request(edit tx: Tx, take by: SignedIn<Bearer>, request: http.Request) -> Reader {
  reader = Reader { by }
  check_token(edit tx, reader)
  routes.refuse_other_extras(request)
  reader
}

data Given { request: http.Request }

pub Reader is verbs.Caller<Bearer> {
  checks = ["current token"]
  may_write = false
  fn admit(take by: SignedIn<Bearer>, given: Given, edit tx: Tx) -> Reader {
    admit_request(edit tx, by, given.request)
  }
}

pub Engineer is verbs.Caller<Bearer> {
  checks = ["current token"]
  role = Int(Role.engineer)
  fn admit(take by: SignedIn<Bearer>, given: Given, edit tx: Tx) -> Engineer {
    Engineer { reader: admit_request(edit tx, by, given.request) }
  }
}

pub Admin is verbs.Caller<Bearer> {
  checks = ["current token"]
  fn admit(take staff: Staff<Bearer>, given: Given, edit tx: Tx) -> Admin {
    reader = admit_request(edit tx, http.caller_of_staff(staff), given.request)
    Admin { staff, engineer: Engineer { reader } }
  }
}

pub MaybeAdmin is verbs.Caller<Bearer> {
  checks = ["current token"]
  role = Int(Role.engineer)
  fn admit(take by: http.MaybeStaff<Bearer>, given: Given, edit tx: Tx) -> MaybeAdmin {
    engineer = Engineer { reader: admit_request(edit tx, by.caller, given.request) }
    MaybeAdmin { engineer, admin: by.staff.map(staff => Admin { staff, engineer }) }
  }
}
