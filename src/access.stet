// Who is calling, and which rows they may reach. A statement takes each table from one of these
// functions, and each asks for the kind of caller who may use it.

import error
import json { Json }
import keys
import sql { Row }
import server/auth
import server/db { Tx }
import server/http { SignedIn, Staff }
import server/marks
import server/slots
import server/tables
import server/verbs { NoDatabase }
import ./places
import ./planner { Hashing }

// ## Callers

// No role includes another. The library knows each by its position here.
pub type Role = engineer | manager | official
pub Role is Json
pub Role is Row

// The administrator has no account, and only manages other people's. This is above every Role, so
// the library's `Staff` means the administrator alone.
pub const admin_rank = 100

data TokenOwner is Row { id: Int, role: Role }

// The administrator's token is a setting. Every other is stored, as its hash.
pub fn sign_in(request: http.SignInRequest, admin_token: keys.Key) -> auth.SignIn<Text> {
  proof = auth.verify_key("ADMIN_TOKEN", request.bearer(), admin_token) catch e {
    return auth.key_unavailable(e)
  }

  if proof is not none {
    return auth.by_proof_lookup(proof, _ => :found("admin", admin_rank))
  }

  auth.by_hash(request.bearer(), hash => {
    owner = Accounts.whole().find_by_token<TokenOwner>("token_hash", hash) else return :unknown
    :found("{owner.id}", Int(owner.role))
  })
}

// An account's role never changes, so the one that `sign_in` found still holds.
fn require_role(caller: SignedIn<Text>, allowed: [Role]) {
  if not allowed.any(role => Int(role) == caller.role) { fail error.forbidden() }
}

pub check Engineer {}

pub Engineer is verbs.Caller<Text> {
  checks = ["engineer"]
  fn admit(take by: SignedIn<Text>, _: (), edit _tx: NoDatabase) -> Engineer {
    require_role(by, [:engineer])
    Engineer {}
  }
}

pub check Manager { account: auth.Owner }

pub Manager is verbs.Caller<Text> {
  checks = ["manager"]

  fn admit(take by: SignedIn<Text>, _: (), edit _tx: NoDatabase) -> Manager {
    require_role(by, [:manager])
    Manager { account: by.owner() }
  }
}

// The town comes from the account, so no request can name another.
pub check Official { town_key: Text, pub readonly town: Text }

data OwnTown is Row { key: Text, name: Text }

pub Official is verbs.Caller<Text> {
  checks = ["official"]
  may_write = false

  fn admit(take by: SignedIn<Text>, _: (), edit tx: Tx) -> Official {
    require_role(by, [:official])
    own = tx.one<OwnTown>("""
      select town.key, town.name
      from {Accounts.readable(by.owner())} join {Towns.rows()} on town.key = account.town_key
      """)
      else fail error.forbidden()
    Official { town_key: own.key, town: own.name }
  }
}

// An engineer or a manager. They may read all of the utility's records.
pub check Employee { account: auth.Owner }

pub Employee is verbs.Caller<Text> {
  checks = ["engineer or manager"]
  may_write = false
  fn admit(take by: SignedIn<Text>, _: (), edit _tx: NoDatabase) -> Employee {
    require_role(by, [:engineer, :manager])
    Employee { account: by.owner() }
  }
}

// ## Tables

pub type Accounts {}

Accounts is tables.OfMember {
  name = "account"
  member_column = "id"
}

pub fn accounts_for_admin(admin: Staff<Text>) -> sql.Writable<Accounts, sql.Everyone> {
  Accounts.whole().for_staff(admin)
}

pub type OwnThresholds {}

OwnThresholds is tables.OfMember {
  name = "threshold"
  member_column = "account_id"
}

pub fn Manager.own_thresholds(self) -> sql.Writable<OwnThresholds> {
  OwnThresholds.writable(@account)
}

pub fn Employee.own_thresholds(self) -> sql.Rows<OwnThresholds> { OwnThresholds.readable(@account) }

pub type Lines {}
Lines is tables.Shared { name = "line" }

pub type Transformers {}
Transformers is tables.Shared { name = "transformer" }

pub type TransformerEntries {}
TransformerEntries is tables.Shared { name = "transformer_entry" }

pub type Towns {}
Towns is tables.Shared { name = "town" }

pub type Streets {}
Streets is tables.Shared { name = "street" }

pub type Meters {}
Meters is tables.Shared { name = "meter" }

pub type MeterEntries {}
MeterEntries is tables.Shared { name = "meter_entry" }

pub type Events {}
Events is tables.Shared { name = "event" }

pub type Interruptions {}
Interruptions is tables.Shared { name = "interruption" }

pub type Outdated {}
Outdated is tables.Shared { name = "outdated" }

pub type PlannedWorks {}
PlannedWorks is tables.Shared { name = "planned_work" }

pub fn towns_for_admin(_: Staff<Text>) -> sql.Rows<Towns> { Towns.rows().read_only() }

// ## What engineers may change

// While an engineer has the turn, nobody else can change the utility's records.
pub check Turn {}

// Runs `change` in a transaction, after those that were asked for earlier. If they overlapped
// instead, a long load would conflict with some short one on every try, and never be saved.
pub fn Engineer.in_turn<A, R>(
  self,
  input: A,
  change: pure fn(Turn, edit Tx, A) -> R fails error.Error allowing marks.InTx,
) -> R {
  // Requests queue here, where they hold none of the connections that reports need.
  slots.run_when_free("records", () => 1, forever, () => take_turn(input, change))
    else fail error.new(503, code: "busy")
}

// The lock is for other copies of the server, and each statement after it sees all that those have
// saved. This needs no engineer, so package.stet limits who may call it.
pub fn take_turn<A, R>(
  input: A,
  change: pure fn(Turn, edit Tx, A) -> R fails error.Error allowing marks.InTx,
) -> R {
  db.read_committed(tx => {
    tx.execute("select pg_advisory_xact_lock(hashtext(current_schema() || '.records'))")
    change(Turn {}, edit tx, input)
  })
}

pub fn Turn.lines(self) -> sql.Writable<Lines, sql.Everyone> { Lines.rows() }

pub fn Turn.transformers(self) -> sql.Writable<Transformers, sql.Everyone> { Transformers.rows() }

pub fn Turn.transformer_entries(self) -> sql.Writable<TransformerEntries, sql.Everyone> {
  TransformerEntries.rows()
}

pub fn Turn.towns(self) -> sql.Writable<Towns, sql.Everyone> { Towns.rows() }
pub fn Turn.streets(self) -> sql.Writable<Streets, sql.Everyone> { Streets.rows() }

// A route that takes any of these has to refresh the interruptions afterward, as main claims.
pub fn Turn.meters(self) -> sql.Writable<Meters, sql.Everyone> { Meters.rows() }
pub fn Turn.meter_entries(self) -> sql.Writable<MeterEntries, sql.Everyone> { MeterEntries.rows() }
pub fn Turn.events(self) -> sql.Writable<Events, sql.Everyone> { Events.rows() }

// These can only be read, so they need no refresh.
pub fn Turn.stored_lines(self) -> sql.Rows<Lines> { Lines.rows().read_only() }
pub fn Turn.stored_transformers(self) -> sql.Rows<Transformers> { Transformers.rows().read_only() }
pub fn Turn.stored_meters(self) -> sql.Rows<Meters> { Meters.rows().read_only() }
pub fn Turn.stored_entries(self) -> sql.Rows<MeterEntries> { MeterEntries.rows().read_only() }
pub fn Turn.stored_events(self) -> sql.Rows<Events> { Events.rows().read_only() }

// No interruption rests on these, so they can be changed without a refresh.
pub fn Turn.meters_without_events(self) -> sql.Writable<Meters, sql.Everyone> {
  Meters.rows().where("not exists (select from {Events.rows()} where event.meter = meter.id)")
}

pub fn Turn.interruptions(self) -> sql.Writable<Interruptions, sql.Everyone> {
  Interruptions.rows()
}

// The transformers whose interruptions were worked out under older rules.
pub fn outdated() -> sql.Rows<Outdated> { Outdated.rows().read_only() }
pub fn Turn.outdated(self) -> sql.Writable<Outdated, sql.Everyone> { Outdated.rows() }

pub fn Turn.planned_works(self) -> sql.Writable<PlannedWorks, sql.Everyone> { PlannedWorks.rows() }

// ## What employees and officials may read

pub fn Employee.meters(self) -> sql.Rows<Meters> { Meters.rows().read_only() }
pub fn Employee.events(self) -> sql.Rows<Events> { Events.rows().read_only() }
pub fn Employee.planned_works(self) -> sql.Rows<PlannedWorks> { PlannedWorks.rows().read_only() }
pub fn Employee.towns(self) -> sql.Rows<Towns> { Towns.rows().read_only() }
pub fn Employee.streets(self) -> sql.Rows<Streets> { Streets.rows().read_only() }

pub fn Employee.transformer_entries(self) -> sql.Rows<TransformerEntries> {
  TransformerEntries.rows().read_only()
}

pub fn Employee.meter_entries(self) -> sql.Rows<MeterEntries> { MeterEntries.rows().read_only() }

pub fn Employee.meter_entries_in(self, town: Str, hashing: Hashing) -> sql.Rows<MeterEntries> {
  entries_in_town(places.key_of(town), hashing)
}

pub fn Official.meter_entries(self, hashing: Hashing) -> sql.Rows<MeterEntries> {
  entries_in_town(@town_key, hashing)
}

// A report of one town can take minutes without `planner.join_by_hashing`, so this needs its
// result.
fn entries_in_town(key: Text, hashing: Hashing) -> sql.Rows<MeterEntries> {
  MeterEntries.rows().read_only().where("town_key = {hashing.hashable(key)}")
}

// ## What goes with a meter's entry

// Whoever may read an entry may read where it is in the network, and the interruptions of its days.
// These tables are whole, and are only for joining to entries, so package.stet keeps them to
// `joins`.
pub check Related {}

pub fn related() -> Related { Related {} }

pub fn Related.lines(self) -> sql.Rows<Lines> { Lines.rows().read_only() }
pub fn Related.towns(self) -> sql.Rows<Towns> { Towns.rows().read_only() }
pub fn Related.streets(self) -> sql.Rows<Streets> { Streets.rows().read_only() }
pub fn Related.interruptions(self) -> sql.Rows<Interruptions> { Interruptions.rows().read_only() }
pub fn Related.planned_works(self) -> sql.Rows<PlannedWorks> { PlannedWorks.rows().read_only() }

pub fn Related.transformer_entries(self) -> sql.Rows<TransformerEntries> {
  TransformerEntries.rows().read_only()
}
