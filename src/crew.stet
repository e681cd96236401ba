// The crew's accounts. Nobody signs up: the manager adds and removes people.
import error
import json { Json }
import server/account
import server/http { Anyone, Created, NoLimit, Reply, Request, Response, SignedIn, Staff }
import server/members
import server/verbs { Verbs }
import ./access { Role }
import ./state { database }

pub fn add_routes(edit router: http.Router<Text>) {
  router.write("POST /logout", log_out)
  router.read("GET /crew", list)
  router.write("DELETE /crew/:id", remove)

  // These hash a password, so they get a longer time limit.
  router.with(members.slow, group => {
    group.write("POST /login", log_in)
    group.write("POST /password", change_password)
    group.write("POST /crew", add)
  })
}

// server/members limits logins itself.
fn log_in(_: Anyone<NoLimit>, request: Request) -> Response {
  members.log_in_by_name(request, database)
}

fn log_out(caller: SignedIn<Text>, request: Request) -> Response {
  members.log_out(request, caller, database)
}

data PasswordChange is Json { password: account.Password, new_password: account.Password }

fn change_password(caller: SignedIn<Text>, request: Request, form: PasswordChange) -> Response {
  members.new_password(request, caller, form.password, form.new_password, database, (_, member) => {
    member.to_response()
  })
}

data NewAccount is Json { name: Text, password: Text, role: Role }
data Account is Json { id: Text, name: Text, role: Role }
data Accounts is Json { crew: List<Account> }

fn add(caller: Staff<Text>, request: Request, new: NewAccount) -> Response {
  access.permit(caller.role, :manage_crew)
  hash = members.hash_password(new.password, database)
  database.write(request, caller, (_, tx) => {
    member = members.add_account(edit tx, new.name, hash, database)
    members.set_role(edit tx, member.id, new.role.rank, members.as_staff(caller), database)
    Created(Account { id: member.id, name: member.name, role: new.role }).respond()
  })
}

fn list(caller: Staff<Text>) -> Accounts {
  access.permit(caller.role, :manage_crew)
  crew = database.members().list().items.map(member => {
    role = Role.of_rank(member.role) else panic("every account is given a role")
    Account { id: member.id, name: member.name, role }
  })

  Accounts { crew }
}

// Managers leave the ship too, so one may remove another, which `members.as_staff` wouldn't allow.
// Nobody removes themselves, so a manager always remains.
fn remove(caller: Staff<Text>, request: Request, id: Str) -> Response {
  access.permit(caller.role, :manage_crew)
  if id == caller.id {
    fail error.conflict("you can't remove yourself", code: "own_account")
  }

  database.write(request, caller, (_, tx) => {
    members.remove_account(edit tx, id, members.allowed_by_app(), database)
    http.empty(204)
  })
}
