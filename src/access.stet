// Who is calling, and what they may change. The service holds one breeding program, so everyone who
// is signed in may read all of its seed and trials. A statement takes each table from one of these
// functions, and those that take a Breeder are the only way to write what a breeder decides.

import json { Json }
import keys
import sql { Row }
import server/auth
import server/http { SignedIn, Staff }
import server/row_ids { Id }
import server/tables

// ## Callers

// In order of rank, since the library knows a role by its number.
pub type Role = technician | breeder
pub Role is Json
pub Role is Row

pub type User = SignedIn<Text>
pub type Breeder = Staff<Text>

// The first migration adds this account, which is a breeder's.
pub const admin_id = 1

data TokenOwner is Row { id: Int, role: Role }

// The admin's token is a setting. Every other is stored, as its hash.
pub fn sign_in(request: http.SignInRequest, admin_token: keys.Key) -> auth.SignIn<Text> {
  proof = auth.verify_key("ADMIN_TOKEN", request.bearer(), admin_token) catch e {
    return auth.key_unavailable(e)
  }

  if proof is not none {
    return auth.by_proof_lookup(proof, _ => :found("{admin_id}", Int(Role.breeder)))
  }

  auth.by_hash(request.bearer(), hash => {
    owner = Accounts.whole().find_by_token<TokenOwner>("token_hash", hash) else return :unknown
    :found("{owner.id}", Int(owner.role))
  })
}

pub fn account_id(user: User) -> Int { user.id.to_int() else panic("sign_in gives a row's id") }

// ## Tables

pub type Accounts {}

Accounts is tables.OfMember {
  name = "account"
  member_column = "id"
}

pub fn accounts(breeder: Breeder) -> sql.Rows<Accounts> { editable_accounts(breeder).read_only() }

pub fn editable_accounts(breeder: Breeder) -> sql.Writable<Accounts, sql.Everyone> {
  Accounts.whole().for_staff(breeder)
}

pub type Lines {}
Lines is tables.Shared { name = "line" }

// This allows an `Id<Lines>`, which a change needs if it replies with the row's text.
pub Lines is row_ids.Table {
  Key = Int
  fn column() -> row_ids.Column { Lines.whole().ids_in("id") }
}

pub fn lines() -> sql.Rows<Lines> { Lines.rows().read_only() }
pub fn editable_lines(_: Breeder) -> sql.Writable<Lines, sql.Everyone> { Lines.rows() }

pub type Lots {}
Lots is tables.Shared { name = "lot" }

pub fn lots() -> sql.Writable<Lots, sql.Everyone> { Lots.rows() }

pub type Tests {}
Tests is tables.Shared { name = "germination_test" }

pub fn tests() -> sql.Writable<Tests, sql.Everyone> { Tests.rows() }

pub type Program {}
Program is tables.Shared { name = "program" }

pub fn program() -> sql.Rows<Program> { Program.rows().read_only() }
pub fn editable_program(_: Breeder) -> sql.Writable<Program, sql.Everyone> { Program.rows() }

pub type Trials {}
Trials is tables.Shared { name = "trial" }

pub Trials is row_ids.Table {
  Key = Int
  fn column() -> row_ids.Column { Trials.whole().ids_in("id") }
}

pub fn trials() -> sql.Rows<Trials> { Trials.rows().read_only() }
pub fn editable_trials(_: Breeder) -> sql.Writable<Trials, sql.Everyone> { Trials.rows() }

pub type Sites {}
Sites is tables.Shared { name = "site" }

pub Sites is row_ids.Table {
  Key = Int
  fn column() -> row_ids.Column { Sites.whole().ids_in("id") }
}

pub fn sites() -> sql.Rows<Sites> { Sites.rows().read_only() }
pub fn editable_sites(_: Breeder) -> sql.Writable<Sites, sql.Everyone> { Sites.rows() }

pub type Entries {}
Entries is tables.Shared { name = "entry" }

pub fn entries() -> sql.Rows<Entries> { Entries.rows().read_only() }
pub fn editable_entries(_: Breeder) -> sql.Writable<Entries, sql.Everyone> { Entries.rows() }

pub type Fillings {}
Fillings is tables.Shared { name = "filling" }

pub fn fillings() -> sql.Writable<Fillings, sql.Everyone> { Fillings.rows() }

pub type Scoops {}
Scoops is tables.Shared { name = "scoop" }

pub fn scoops() -> sql.Writable<Scoops, sql.Everyone> { Scoops.rows() }

pub type Samples {}
Samples is tables.Shared { name = "sample" }

pub Samples is row_ids.Table {
  Key = Int
  fn column() -> row_ids.Column { Samples.whole().ids_in("id") }
}

pub fn samples() -> sql.Writable<Samples, sql.Everyone> { Samples.rows() }
