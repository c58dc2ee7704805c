// Who is calling, and which rows they may reach. A statement takes each table from one of these
// functions. There's one workshop, so everyone in it sees all of its wood, and a route's caller
// says who may change it.

import json { Json }
import keys
import sql { Row }
import server/auth
import server/http { SignedIn, Staff }
import server/tables

// ## Callers

// In order of rank, since the library knows a role by its number. It calls a maker `Staff`.
pub type Role = apprentice | maker
pub Role is Json
pub Role is Row

// The first migration adds this account, which is a maker's.
pub const admin_id = 1

data TokenOwner is Row { id: Int, role: Role }

// The admin's token is a setting. Every other is stored, as its hash.
pub fn sign_in(request: http.SignInRequest, admin_token: keys.Key) -> auth.SignIn<Text> {
  proof = auth.verify_key("ADMIN_TOKEN", request.bearer(), admin_token) catch e {
    return auth.key_unavailable(e)
  }

  if proof is not none {
    return auth.by_proof_lookup(proof, _ => :found("{admin_id}", Int(Role.maker)))
  }

  auth.by_hash(request.bearer(), hash => {
    owner = Accounts.whole().find_by_token<TokenOwner>("token_hash", hash) else return :unknown
    :found("{owner.id}", Int(owner.role))
  })
}

// ## Tables

pub type Accounts {}

Accounts is tables.OfMember {
  name = "account"
  member_column = "id"
}

pub fn accounts_for_maker(maker: Staff<Text>) -> sql.Writable<Accounts, sql.Everyone> {
  Accounts.whole().for_staff(maker)
}

pub type Pieces {}
Pieces is tables.Shared { name = "piece" }

pub fn pieces() -> sql.Writable<Pieces, sql.Everyone> { Pieces.rows() }

pub type Flaws {}
Flaws is tables.Shared { name = "flaw" }

pub fn flaws() -> sql.Writable<Flaws, sql.Everyone> { Flaws.rows() }

pub type Patterns {}
Patterns is tables.Shared { name = "pattern" }

pub fn patterns() -> sql.Writable<Patterns, sql.Everyone> { Patterns.rows() }

pub type Reservations {}
Reservations is tables.Shared { name = "reservation" }

pub fn reservations() -> sql.Writable<Reservations, sql.Everyone> { Reservations.rows() }

pub type ReservedPieces {}
ReservedPieces is tables.Shared { name = "reserved_piece" }

pub fn reserved_pieces() -> sql.Rows<ReservedPieces> { ReservedPieces.rows().read_only() }

// A claim in src/main.stet says who may call this.
pub fn reserved_pieces_to_write() -> sql.Writable<ReservedPieces, sql.Everyone> {
  ReservedPieces.rows()
}
