// Who is calling, and which rows they may reach. A statement takes each table from one of these
// functions, and the library adds the owner's condition, so a handler can't forget it.

import error
import json { Json }
import keys
import sql { Row }
import server/auth
import server/http { SignedIn, Staff }
import server/tables
import ./districts { Listed }
import ./offer_routes
import ./saved_offers

// In order of rank, since the library knows a role by its number.
pub type Role = rider | volunteer | admin
pub Role is Json
pub Role is Row

// Every account may keep a rider's records, since volunteers often ride too.
pub type Rider = SignedIn<Text>

// A volunteer or an admin.
pub type Volunteer = Staff<Text>

// The first migration adds this account.
pub const first_admin_id = 1

data TokenOwner is Row { id: Int, role: Role }

// The first admin's token is a setting. Every other is stored, as its hash.
pub fn sign_in(request: http.SignInRequest, admin_token: keys.Key) -> auth.SignIn<Text> {
  proof = auth.verify_key("ADMIN_TOKEN", request.bearer(), admin_token) catch e {
    return auth.key_unavailable(e)
  }

  if proof is not none {
    return auth.by_proof_lookup(proof, _ => :found("{first_admin_id}", Int(Role.admin)))
  }

  auth.by_hash(request.bearer(), hash => {
    owner = Accounts.whole().find_by_token<TokenOwner>("token_hash", hash) else return :unknown
    :found("{owner.id}", Int(owner.role))
  })
}

pub type Accounts {}

Accounts is tables.OfMember {
  name = "account"
  member_column = "id"
}

// Whoever can issue a rider's token can read that rider's records, so volunteers can't.
pub fn accounts_for_admin(caller: Volunteer) -> sql.Writable<Accounts, sql.Everyone> {
  claim if caller.role == Int(Role.rider) or caller.role == Int(Role.volunteer) { fails }
  claim if caller.role == Int(Role.admin) { succeeds }

  if caller.role < Int(Role.admin) { fail error.forbidden() }
  Accounts.whole().for_staff(caller)
}

pub type Districts {}

Districts is tables.Unowned {
  name = "district"
  Public = Listed
}

pub fn districts() -> sql.Rows<Listed> { Districts.readable() }

pub fn districts_for_volunteer(caller: Volunteer) -> sql.Writable<Districts, sql.Everyone> {
  Districts.whole().for_staff(caller)
}

pub type Offers {}

Offers is tables.Unowned {
  name = "offer"
  Public = saved_offers.Stored
}

pub fn offers() -> sql.Rows<saved_offers.Stored> { Offers.readable() }

pub fn offers_for_volunteer(caller: Volunteer) -> sql.Writable<Offers, sql.Everyone> {
  Offers.whole().for_staff(caller)
}

pub type Orders {}

Orders is tables.OfMember {
  name = "delivery_order"
  member_column = "rider_id"
}

pub fn orders(rider: Rider) -> sql.Writable<Orders> { Orders.writable(rider.owner()) }

pub type OnlinePeriods {}

OnlinePeriods is tables.OfMember {
  name = "online_period"
  member_column = "rider_id"
}

pub fn online_periods(rider: Rider) -> sql.Writable<OnlinePeriods> {
  OnlinePeriods.writable(rider.owner())
}

pub type Payouts {}

Payouts is tables.OfMember {
  name = "payout"
  member_column = "rider_id"
}

pub fn payouts(rider: Rider) -> sql.Writable<Payouts> { Payouts.writable(rider.owner()) }
