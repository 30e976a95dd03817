// Who is calling, and which rows they may reach. A statement takes each table from one of these
// functions, so a handler can't forget the rule.

import keys
import sql
import server/auth
import server/http { SignedIn }
import server/row_ids
import server/tables

pub fn sign_in(request: http.SignInRequest, admin_token: keys.Key) -> auth.SignIn<Text> {
  proof = auth.verify_key("ADMIN_TOKEN", request.bearer(), admin_token) catch e {
    return auth.key_unavailable(e)
  }

  auth.by_proof_lookup(proof, _ => :found("admin", 0))
}

pub type Quotes {}
Quotes is tables.Shared { name = "quote" }

pub Quotes is row_ids.Table {
  Key = Int
  fn column() -> row_ids.Column { Quotes.whole().ids_in("id") }
}

// The team has one book, and everyone who is signed in shares it.
pub fn book(_: SignedIn<Text>) -> sql.Rows<Quotes> { Quotes.rows().read_only() }

// package.stet lets only book.stet call this.
pub fn writable_book(_: SignedIn<Text>) -> sql.Writable<Quotes, sql.Everyone> { Quotes.rows() }
