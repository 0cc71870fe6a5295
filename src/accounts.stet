// Staff accounts. Nobody signs up: the first principal's account comes from the settings, and a
// principal adds the others.
import error
import json { Json }
import server/account
import server/http { Anyone, NoLimit, Request, Response, SignedIn }
import server/members { Member, Members }
import server/verbs { Verbs }
import ./access { Principal, Role }
import ./state { Room, database }

pub fn add_routes(edit router: http.Router<Text>) {
  router.write("POST /logout", log_out)
  router.write("DELETE /staff/:name", dismiss)

  // Hashing a password needs a longer time limit.
  router.with(members.slow, group => {
    group.write("POST /login", log_in)
    group.write("POST /password", change_password)
    group.write("POST /staff", add)
  })
}

// server/members limits the rate of this itself.
fn log_in(_: Anyone<NoLimit>, request: Request) -> Response {
  members.log_in_by_name(request, database)
}

fn log_out(caller: SignedIn<Text>, request: Request) -> Response {
  members.log_out(request, caller, database)
}

data PasswordForm is Json { old_password: account.Password, new_password: account.Password }

fn change_password(caller: SignedIn<Text>, request: Request, form: PasswordForm) -> Response {
  members.new_password(
    request,
    caller,
    form.old_password,
    form.new_password,
    database,
    (_, member) => member.to_response(),
  )
}

data StaffForm is Json { name: Text, password: Text, role: Role }
data StaffView is Json { name: Text, role: Role }

// Someone who was dismissed gets their old account back, since their messages and notices are
// under its id.
fn add(caller: Principal, request: Request, form: StaffForm) -> Response {
  password = members.hash_password(form.password, database)
  database.write(request, caller, (_, tx) => {
    permission = members.as_staff(caller)
    member = if named(tx.members, form.name) is some(former) and former.disabled {
      members.set_password(edit tx, former.id, password, permission, database)
      members.enable(edit tx, former.id, permission, database)
      former
    } else {
      members.add_account(edit tx, form.name, password, database).to_member()
    }

    members.set_role(edit tx, member.id, form.role.rank, permission, database)
    http.json_of(201, StaffView { name: member.name, role: form.role })
  })
}

// `by_name` skips an email address that hasn't been confirmed, but here the principal gives every
// name.
fn named(staff: Members, name: Str) -> Member? { staff.any_by_name(name) }

// Returns none for someone who has been dismissed.
pub fn employed(staff: Members, name: Str) -> Member? {
  member = try named(staff, name)
  if member.disabled { none } else { member }
}

// The account is kept, with no password and no rooms, and the lowest role so that `add` covers it.
fn dismiss(caller: Principal, request: Request, name: Str) -> Response {
  database.write(request, caller, (state, tx) => {
    access.require_role(tx.role, :principal)
    id = error.found(employed(tx.members, name)).id
    access.require_other(tx.user_id, id)

    // `as_staff` doesn't cover another principal.
    permission = members.allowed_by_app()
    members.set_role(edit tx, id, Role.proctor.rank, permission, database)
    members.set_password(edit tx, id, members.no_password(), permission, database)
    members.disable(edit tx, id, permission, database)
    for (key, room) in state.rooms.all().to_list() {
      if room.proctors.has(id) {
        state.rooms.put(key, Room { ..room, proctors: room.proctors.filter(it => it != id) })
      }
    }

    http.empty(204)
  })
}
