// Analysts sign in with a password. An admin adds them, and shuts out those who leave.
import json { Json }
import server/account { Password }
import server/db { Tx }
import server/http { Anyone, NoLimit, Request, Response, SignedIn, Staff }
import server/members { Member }
import server/members_sql
import server/verbs { Verbs }
import ./access { lowest_admin_role }
import ./database { accounts }

pub fn add_routes(edit router: http.Router<Text>) {
  router.with(members.slow, group => {
    group.write("POST /login", log_in)
    group.write("POST /password", change_password)
    group.write("POST /analysts", add_analyst)
  })

  router.write("POST /logout", log_out)
  router.read("GET /analysts", list_analysts)
  router.change("POST /analysts/:id/disable", disable_analyst)
  router.change("POST /analysts/:id/enable", enable_analyst)
}

// A name that's already a member's keeps its role, and stays shut out if it is. The library warns
// unless that member works and has the role that it's given here, so that's the lowest admin's.
pub fn add_admin_from_env() {
  members.add_admin_from_env_with(
    "ADMIN_NAME",
    "ADMIN_PASSWORD",
    accounts,
    lowest_admin_role,
    rank_highest,
  )
}

// An admin can shut out only those with a lower role, so a new one's is above everyone's. The roles
// can't be read in a transaction. But members are never removed, so the count of them is higher
// than any role that an earlier start gave, even on another copy of the service.
fn rank_highest(edit tx: Tx, admin: members.NewMember) {
  count =
    tx.one<Int>("select count(*) from {members_sql.member_names()}") else panic("a count has a row")
  members.set_role(edit tx, admin.id, count, members.allowed_by_app(), accounts)
}

// The library limits wrong guesses itself.
fn log_in(_: Anyone<NoLimit>, request: Request) -> Response {
  members.log_in_by_name(request, accounts)
}

fn log_out(caller: SignedIn<Text>, request: Request) -> Response {
  members.log_out(request, caller, accounts)
}

data PasswordChange is Json { password: Password, new_password: Password }

fn change_password(caller: SignedIn<Text>, request: Request, change: PasswordChange) -> Response {
  members.new_password(
    request,
    caller,
    change.password,
    change.new_password,
    accounts,
    (_, member) => { member.to_response() },
  )
}

data NewAnalyst is Json { name: Text, password: Text }

fn add_analyst(_: Staff<Text>, new: NewAnalyst) -> Response {
  hash = members.hash_password(new.password, accounts)  // This is too slow for a transaction.
  added = db.transaction(tx => members.add_account(edit tx, new.name, hash, accounts).to_member())
  added.to_response(201)
}

data Analysts is Json { items: List<Member> }

fn list_analysts(_: Staff<Text>) -> Analysts { Analysts { items: members_sql.list().items } }

fn disable_analyst(admin: Staff<Text>, edit tx: Tx, id: Str) {
  members.disable(edit tx, id, members.as_staff(admin), accounts)
}

fn enable_analyst(admin: Staff<Text>, edit tx: Tx, id: Str) {
  members.enable(edit tx, id, members.as_staff(admin), accounts)
}
