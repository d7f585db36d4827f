// Who is calling, and which tables they may change. Everyone works at one center and may read all
// but the accounts. A statement takes each table from one of these functions, and one that gives
// the right to write asks for the caller who has it.

import error
import json { Json }
import keys
import sql { Everyone, Row, Rows, Writable }
import server/auth
import server/http { SignedIn, Staff }
import server/row_ids { Id }
import server/tables
import server/verbs { NoDatabase }

// ## Callers

// The library knows a role by its position, and takes the last for its `Staff`.
pub type Role = trainee | instructor | purchaser | admin
pub Role is Json
pub Role is Row

// The first migration adds this account.
const admin_id: Str = "1"

data TokenOwner is Row { id: Int, role: Role }

// The admin's token is a setting. Every other is stored, as its hash.
pub fn sign_in(request: http.SignInRequest, admin_token: keys.Key) -> auth.SignIn<Text> {
  proof = auth.verify_key("ADMIN_TOKEN", request.bearer(), admin_token) catch e {
    return auth.key_unavailable(e)
  }

  if proof is not none {
    return auth.by_proof_lookup(proof, _ => :found(copy admin_id, Int(Role.admin)))
  }

  auth.by_hash(request.bearer(), hash => {
    owner = Accounts.whole().find_by_token<TokenOwner>("token_hash", hash) else return :unknown
    :found("{owner.id}", Int(owner.role))
  })
}

pub fn account_id(caller: SignedIn<Text>) -> Int {
  caller.id.to_int() else panic("sign_in names a caller by their account's id")
}

// An admin may act in any role.
fn acts_as(caller: SignedIn<Text>, role: Role) -> Bool {
  caller.role == Int(role) or caller.role == Int(Role.admin)
}

// Anyone but a trainee.
pub type Employee = verbs.HasRole<Text, 1>

// An entry is its author's to correct, or an instructor's.
pub fn may_correct(caller: SignedIn<Text>, author_id: Int) -> Bool {
  account_id(caller) == author_id or acts_as(caller, :instructor)
}

pub check Instructor { pub caller: SignedIn<Text> }

pub Instructor is verbs.Caller<Text> {
  checks = ["not trainee", "not purchaser"]
  fn admit(take by: SignedIn<Text>, _given: (), edit _tx: NoDatabase) -> Instructor {
    if not acts_as(by, :instructor) { fail error.forbidden("only an instructor may do that") }
    Instructor { caller: by }
  }
}

pub check Purchaser {}

pub Purchaser is verbs.Caller<Text> {
  checks = ["not trainee", "not instructor"]
  fn admit(take by: SignedIn<Text>, _given: (), edit _tx: NoDatabase) -> Purchaser {
    if not acts_as(by, :purchaser) { fail error.forbidden("only a purchaser may do that") }
    Purchaser {}
  }
}

// ## Tables

pub type Accounts {}

Accounts is tables.OfMember {
  name = "account"
  member_column = "id"
}

pub fn accounts(admin: Staff<Text>) -> Writable<Accounts, Everyone> {
  Accounts.whole().for_staff(admin)
}

pub type Stations {}
Stations is tables.Shared { name = "station" }

pub Stations is row_ids.Table {
  Key = Int
  fn column() -> row_ids.Column { Stations.whole().ids_in("id") }
}

pub fn stations() -> Rows<Stations> { Stations.rows().read_only() }
pub fn stations_for(_: Instructor) -> Writable<Stations, Everyone> { Stations.rows() }

pub type Products {}
Products is tables.Shared { name = "product" }

pub Products is row_ids.Table {
  Key = Int
  fn column() -> row_ids.Column { Products.whole().ids_in("id") }
}

pub fn products() -> Rows<Products> { Products.rows().read_only() }
pub fn products_for(_: Purchaser) -> Writable<Products, Everyone> { Products.rows() }

pub type Packages {}
Packages is tables.Shared { name = "package" }

pub fn packages() -> Rows<Packages> { Packages.rows().read_only() }
pub fn packages_for(_: Purchaser) -> Writable<Packages, Everyone> { Packages.rows() }

pub type Containers {}
Containers is tables.Shared { name = "container" }

pub Containers is row_ids.Table {
  Key = Int
  fn column() -> row_ids.Column { Containers.whole().ids_in("id") }
}

pub fn containers() -> Rows<Containers> { Containers.rows().read_only() }
pub fn containers_for(_: SignedIn<Text>) -> Writable<Containers, Everyone> { Containers.rows() }

pub type Classes {}
Classes is tables.Shared { name = "class" }

pub Classes is row_ids.Table {
  Key = Int
  fn column() -> row_ids.Column { Classes.whole().ids_in("id") }
}

pub fn classes() -> Rows<Classes> { Classes.rows().read_only() }
pub fn classes_for(_: Instructor) -> Writable<Classes, Everyone> { Classes.rows() }

pub type Needs {}
Needs is tables.Shared { name = "need" }

pub fn needs() -> Rows<Needs> { Needs.rows().read_only() }
pub fn needs_for(_: Instructor) -> Writable<Needs, Everyone> { Needs.rows() }

pub type Entries {}
Entries is tables.Shared { name = "entry" }

pub fn entries() -> Rows<Entries> { Entries.rows().read_only() }
pub fn entries_for(_: SignedIn<Text>) -> Writable<Entries, Everyone> { Entries.rows() }

pub type Breaks {}
Breaks is tables.Shared { name = "term_break" }

pub fn breaks() -> Rows<Breaks> { Breaks.rows().read_only() }
pub fn breaks_for(_: Instructor) -> Writable<Breaks, Everyone> { Breaks.rows() }
