// Who is calling, and which rows they may reach. A statement takes each table from one of these
// functions, so a handler can't forget the rule.

import sql
import server/api_keys_sql
import server/auth
import server/http { SignedIn }
import server/members_sql
import server/row_ids
import server/tables
import server/verbs
import ./database { accounts }

// An analyst's role is 0, and each admin's is above those of the admins before them.
pub const lowest_admin_role = 1

// A bearer token is an analyst's session or a script's key. A route refuses keys unless it lists
// them in `caller_kinds`.
pub fn sign_in(request: http.SignInRequest) -> auth.SignIn<Text> {
  by_session = members_sql.identify_caller(request, accounts)
  if by_session is not (:unknown | :expired) { return by_session }
  by_key = api_keys_sql.by_api_key(request.bearer(), members_sql.account_of)
  if by_key is :unknown { by_session } else { by_key }
}

// An analyst or a script. A script may only submit quotes, so its replies can't show any others.
pub check Submitter { pub readonly by: SignedIn<Text> }

pub fn Submitter.is_script(self) -> Bool { api_keys_sql.caller_key_id(@by) is not none }

pub Submitter is verbs.Caller<Text> {
  checks = []

  fn admit(take by: SignedIn<Text>, _: (), edit _: verbs.NoDatabase) -> Submitter {
    Submitter { by }
  }

  // A script has its analyst's id, and so shares their idempotency keys. Its lower rank keeps it
  // from being sent their reply as a repeat.
  fn rank(self) -> Int {
    if @is_script() { @by.role } else { @by.role + 1 }
  }
}

pub type Quotes {}
Quotes is tables.Shared { name = "quote" }

pub Quotes is row_ids.Table {
  Key = Int
  fn column() -> row_ids.Column { Quotes.whole().ids_in("id") }
}

// The team has one book, and everyone who is signed in shares it.
pub fn book(_: SignedIn<Text>) -> sql.Rows<Quotes> { Quotes.rows().read_only() }

// package.stet lets only book.stet call this.
pub fn writable_book(_: SignedIn<Text>) -> sql.Writable<Quotes, sql.Everyone> { Quotes.rows() }

// An upgrade has no caller. package.stet lets only book.stet call this too.
pub fn book_to_upgrade() -> sql.Writable<Quotes, sql.Everyone> { Quotes.rows() }

// One row, which says whether the book still has to be checked.
pub type VolatilityCheck {}
VolatilityCheck is tables.Shared { name = "volatility_check" }

pub fn volatility_check() -> sql.Writable<VolatilityCheck, sql.Everyone> { VolatilityCheck.rows() }

pub type SavedFilters {}

SavedFilters is tables.OfMember {
  name = "saved_filter"
  member_column = "owner_id"
}

pub SavedFilters is row_ids.Table {
  Key = Int
  fn column() -> row_ids.Column { SavedFilters.whole().ids_in("id") }
}

pub fn own_filters(analyst: SignedIn<Text>) -> sql.Writable<SavedFilters> {
  SavedFilters.writable(analyst.owner())
}
