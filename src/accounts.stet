// Accounts. A curator's comes from the server's settings, and a curator makes the others.
import json { Json }
import server/account
import server/http { Anyone, NoLimit, Request, Response, SignedIn, Staff }
import server/members
import server/saved_state { Tx }
import server/verbs { Verbs }
import ./state { curator_role, database }

pub fn add_routes(edit router: http.Router<Text>) {
  router.write("POST /logout", log_out)
  router.read("GET /botanists", list_botanists)
  router.write("DELETE /botanists/:id", remove_botanist)

  // These hash a password, so they get a longer time limit.
  router.with(members.slow, group => {
    group.write("POST /login", log_in)
    group.write("PUT /password", change_password)
    group.write("POST /botanists", add_botanist)
  })
}

pub fn add_curator_from_env() {
  // A name that's in use adds nobody, but asking for a higher role than it has would log a warning.
  saved = database.members()
  is_new = Env.get("CURATOR_NAME") is some(name) and saved.by_name(name) is none
  role = if is_new { next_curator_role(saved.list().items) } else { curator_role }
  members.add_admin_from_env("CURATOR_NAME", "CURATOR_PASSWORD", database, role)
}

// Staff may only remove an account with a lower role than their own, so each new curator gets a
// higher one than everyone before.
fn next_curator_role(everyone: [members.Member]) -> Int {
  claim result >= curator_role and every member in everyone { member.role < result }

  var role = curator_role
  for member in everyone { role = max(role, member.role + 1) }
  role
}

// server/members limits the rate of this route itself.
fn log_in(_: Anyone<NoLimit>, request: Request) -> Response {
  members.log_in_by_name(request, database)
}

fn log_out(caller: SignedIn<Text>, request: Request) -> Response {
  members.log_out(request, caller, database)
}

data NewPassword is Json { old_password: account.Password, password: account.Password }

fn change_password(caller: SignedIn<Text>, request: Request, new: NewPassword) -> Response {
  members.new_password(request, caller, new.old_password, new.password, database, (_, member) => {
    member.to_response()
  })
}

data Botanist is Json { id: Text, name: Text }
data Botanists is Json { botanists: List<Botanist> }

fn list_botanists(_: Staff<Text>) -> Botanists {
  everyone = database.members().list().items
  Botanists { botanists: everyone.map(member => Botanist { id: member.id, name: member.name }) }
}

data NewBotanist is Json { name: Text, password: Text }

fn add_botanist(curator: Staff<Text>, request: Request, new: NewBotanist) -> Response {
  hash = members.hash_password(new.password, database)
  database.write(request, curator, (_, tx) => {
    member = members.add_account(edit tx, new.name, hash, database)
    http.json_of(201, Botanist { id: member.id, name: member.name })
  })
}

// Their work stays in the checklist.
fn remove_botanist(curator: Staff<Text>, request: Request, id: Str) -> Response {
  permission = members.as_staff(curator)
  database.write(request, curator, (_, tx) => {
    members.remove_account(edit tx, id, permission, database)
    http.empty(204)
  })
}

// Work is signed with this, so that it still says whose it is after the account is removed.
pub fn name_of_caller(tx: Tx) -> Text {
  tx.members.get(tx.user_id)?.name else panic("a signed-in caller's change has their account")
}

// Returns when an account was made, in whole milliseconds as `tx.now` is. The library's id for it
// is a letter, and then that time in microseconds as 14 hex digits.
//
// This only serves to find the author of a regrouping from before there was undo, since later ones
// record their author's account.
pub fn made_at(id: Str) -> Moment {
  micros = id.slice(1, 15)?.parse_digits(16) else panic("an account's id shows when it was made")
  Moment.from_ms(Int(micros) / 1_000)
}
