// Logging in, and the accounts that the manager gives to readers and residents.
import error
import json { Json }
import settings
import time { YearMonth }
import server/account { Password }
import server/http { Anyone, NoLimit, Request, Response, SignedIn, Staff }
import server/members
import server/verbs { Verbs }
import ./access
import ./state { database, Residence }
import ./tower { Number }

pub fn add_routes(edit router: http.Router<Text>) {
  router.write("POST /logout", log_out)
  router.read("GET /users", list)
  router.write("DELETE /users/:id", remove)
  router.write("PUT /residents/:id/until", set_last_month)

  // These hash a password, so they get a longer time limit.
  router.with(members.slow, group => {
    group.write("POST /login", log_in)
    group.write("POST /password", change_password)
    group.write("POST /readers", add_reader)
    group.write("POST /residents", add_resident)
  })
}

// Staff can only remove a lower role, so each new manager gets a higher one than those before.
pub fn add_manager_from_env() {
  known = database.members()
  highest = known.list().items.map(member => member.role).max() else 0

  // The library warns if a name that it already has is below this role.
  is_new = settings.text("MANAGER_NAME") is some(name) and known.any_by_name(name) is none
  role = if is_new { max(highest + 1, access.manager_role) } else { access.manager_role }
  members.add_admin_from_env("MANAGER_NAME", "MANAGER_PASSWORD", database, role)
}

// server/members limits the rate of these itself.
fn log_in(_: Anyone<NoLimit>, request: Request) -> Response {
  members.log_in_by_name(request, database)
}

fn log_out(caller: SignedIn<Text>, request: Request) -> Response {
  members.log_out(request, caller, database)
}

data Passwords is Json { old_password: Password, new_password: Password }

fn change_password(caller: SignedIn<Text>, request: Request, sent: Passwords) -> Response {
  members.new_password(
    request,
    caller,
    sent.old_password,
    sent.new_password,
    database,
    (_, member) => { member.to_response() },
  )
}

data NewReader is Json { name: Text, password: Text }
data NewResident is Json { name: Text, password: Text, apartment: Number, since: YearMonth }
data UserView is Json { id: Text, name: Text, role: Int, residence: Residence? = none }

fn add_reader(manager: Staff<Text>, request: Request, new: NewReader) -> Response {
  password = members.hash_password(new.password, database)
  database.write(request, manager, (_, tx) => {
    id = members.add_account(edit tx, new.name, password, database).id
    members.set_role(edit tx, id, access.reader_role, members.as_staff(manager), database)
    http.json_of(201, UserView { id, name: new.name, role: access.reader_role })
  })
}

fn add_resident(manager: Staff<Text>, request: Request, new: NewResident) -> Response {
  password = members.hash_password(new.password, database)
  database.write(request, manager, (state, tx) => {
    error.check(
      state.apartments.has(new.apartment),
      "{new.apartment} isn't registered",
      "no_apartment",
    )
    member = members.add_account(edit tx, new.name, password, database)
    residence = Residence { apartment: new.apartment, since: new.since }
    state.residents.insert(member.id, residence)
    http.json_of(201, UserView { id: member.id, name: new.name, role: member.role, residence })
  })
}

// `until` has to be sent, so that an empty body doesn't give a leaver their access back.
data LastMonth is Json { until: YearMonth?? }

fn set_last_month(manager: Staff<Text>, request: Request, id: Str, sent: LastMonth) -> Response {
  until = error.check_field("until", sent.until, "is needed")
  member = error.found(database.members().get(id))
  database.write(request, manager, (state, _) => {
    residence = Residence { ..error.found(state.residents.get(id)), until }
    if until is some(last) and last < residence.since {
      fail error.bad_request("the last month can't be before the first", code: "before_since")
    }

    state.residents.put(id, residence)
    http.json_of(200, UserView { id, name: member.name, role: member.role, residence })
  })
}

data Cursor is http.Query { after: Text = "" }
data UserList is Json { users: List<UserView>, next: Text? }

fn list(_: Staff<Text>, cursor: Cursor) -> UserList {
  page = database.members().list(cursor.after, limit: 200)
  state = database.state()
  users = page.items.map(member => {
    UserView {
      id: member.id,
      name: member.name,
      role: member.role,
      residence: state.residents.get(member.id),
    }
  })

  UserList { users, next: page.next }
}

fn remove(manager: Staff<Text>, request: Request, id: Str) -> Response {
  database.write(request, manager, (state, tx) => {
    members.remove_account(edit tx, id, members.as_staff(manager), database)
    state.residents.remove(id)
    http.empty(204)
  })
}
