// Analysts sign in with a password. An admin adds them, and shuts out those who leave.
import json { Json }
import server/account { Password }
import server/db { Tx }
import server/http { Anyone, NoLimit, Request, Response, SignedIn, Staff }
import server/members { Member }
import server/members_sql
import server/verbs { Verbs }
import ./database { accounts }

pub fn add_routes(edit router: http.Router<Text>) {
  router.with(members.slow, group => {
    group.write("POST /login", log_in)
    group.write("POST /password", change_password)
    group.write("POST /analysts", add_analyst)
  })

  router.write("POST /logout", log_out)
  router.read("GET /analysts", list_analysts)
  router.change("POST /analysts/:id/disable", disable_analyst)
  router.change("POST /analysts/:id/enable", enable_analyst)
}

// The library limits wrong guesses itself.
fn log_in(_: Anyone<NoLimit>, request: Request) -> Response {
  members.log_in_by_name(request, accounts)
}

fn log_out(caller: SignedIn<Text>, request: Request) -> Response {
  members.log_out(request, caller, accounts)
}

data PasswordChange is Json { password: Password, new_password: Password }

fn change_password(caller: SignedIn<Text>, request: Request, change: PasswordChange) -> Response {
  members.new_password(
    request,
    caller,
    change.password,
    change.new_password,
    accounts,
    (_, member) => { member.to_response() },
  )
}

data NewAnalyst is Json { name: Text, password: Text }

fn add_analyst(_: Staff<Text>, new: NewAnalyst) -> Response {
  hash = members.hash_password(new.password, accounts)  // This is too slow for a transaction.
  added = db.transaction(tx => members.add_account(edit tx, new.name, hash, accounts).to_member())
  added.to_response(201)
}

data Analysts is Json { items: List<Member> }

fn list_analysts(_: Staff<Text>) -> Analysts { Analysts { items: members_sql.list().items } }

fn disable_analyst(admin: Staff<Text>, edit tx: Tx, id: Str) {
  members.disable(edit tx, id, members.as_staff(admin), accounts)
}

fn enable_analyst(admin: Staff<Text>, edit tx: Tx, id: Str) {
  members.enable(edit tx, id, members.as_staff(admin), accounts)
}
