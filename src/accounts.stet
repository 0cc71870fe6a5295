// Staff accounts. Nobody signs up: the principal's account comes from the settings, and the
// principal adds the others.
import error
import json { Json }
import server/account
import server/http { Anyone, NoLimit, Request, Response, SignedIn }
import server/members
import server/verbs { Verbs }
import ./access { Principal, Role }
import ./state { database }

pub fn add_routes(edit router: http.Router<Text>) {
  router.write("POST /logout", log_out)
  router.write("DELETE /staff/:name", dismiss)

  // Hashing a password needs a longer time limit.
  router.with(members.slow, group => {
    group.write("POST /login", log_in)
    group.write("POST /password", change_password)
    group.write("POST /staff", add)
  })
}

// server/members limits the rate of this itself.
fn log_in(_: Anyone<NoLimit>, request: Request) -> Response {
  members.log_in_by_name(request, database)
}

fn log_out(caller: SignedIn<Text>, request: Request) -> Response {
  members.log_out(request, caller, database)
}

data PasswordForm is Json { old_password: account.Password, new_password: account.Password }

fn change_password(caller: SignedIn<Text>, request: Request, form: PasswordForm) -> Response {
  members.new_password(
    request,
    caller,
    form.old_password,
    form.new_password,
    database,
    (_, member) => member.to_response(),
  )
}

data StaffForm is Json { name: Text, password: Text, role: Role }
data StaffView is Json { name: Text, role: Role }

fn add(caller: Principal, request: Request, form: StaffForm) -> Response {
  password = members.hash_password(form.password, database)
  database.write(request, caller, (_, tx) => {
    member = members.add_account(edit tx, form.name, password, database)
    members.set_role(edit tx, member.id, form.role.rank, members.as_staff(caller), database)
    http.json_of(201, StaffView { name: member.name, role: form.role })
  })
}

fn dismiss(caller: Principal, request: Request, name: Str) -> Response {
  database.write(request, caller, (_, tx) => {
    member = error.found(tx.members.by_name(name))
    members.remove_account(edit tx, member.id, members.as_staff(caller), database)
    http.empty(204)
  })
}
