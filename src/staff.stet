// The admin's routes, which say who works for the club and in what role.
import error
import json { Json }
import server/http { Created, Reply, Request, Response, Staff }
import server/members
import server/verbs { Verbs }
import ./access
import ./state { database, Role }

pub fn add_routes(edit router: http.Router<Text>) {
  router.read("GET /staff", list)
  router.write("PUT /staff/:id", set_role)
  router.write("DELETE /staff/:id", remove)
  router.with(members.slow, group => group.write("POST /staff", add))
}

data NewColleague is Json { name: Text, password: Text, role: Role }
data Colleague is Json { id: Text, name: Text, role: Role }

fn add(admin: Staff<Text>, request: Request, new: NewColleague) -> Response {
  password = members.hash_password(new.password, database)
  access.change_roles(admin, request, (roles, tx) => {
    member = members.add_account(edit tx, new.name, password, database)
    roles.insert(member.id, new.role)
    Created(Colleague { id: member.id, name: member.name, role: new.role }).respond()
  })
}

data Colleagues is Json { staff: List<Colleague> }

fn list(admin: Staff<Text>, request: Request) -> Colleagues {
  accounts = database.members().list().items
  access.view_roles(admin, request, roles => {
    staff = accounts.filter_map(member => {
      Colleague { id: member.id, name: member.name, role: try roles.get(member.id) }
    })

    Colleagues { staff }
  })
}

data NewRole is Json { role: Role }

fn set_role(admin: Staff<Text>, request: Request, id: Str, new: NewRole) -> Response {
  access.change_roles(admin, request, (roles, tx) => {
    if not roles.has(id) { fail error.not_found() }
    roles.put(id, new.role)
    tx.withhold_stored_responses(id)
    http.empty(204)
  })
}

fn remove(admin: Staff<Text>, request: Request, id: Str) -> Response {
  access.change_roles(admin, request, (roles, tx) => {
    if not roles.has(id) { fail error.not_found() }
    roles.remove(id)
    members.remove_account(edit tx, id, members.as_staff(admin), database)
    http.empty(204)
  })
}
