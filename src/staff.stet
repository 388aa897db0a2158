// The admin's routes, which say who works for the club and in what role.
import json { Json }
import server/http { Created, Reply, Request, Response, Staff }
import server/members
import server/verbs { Verbs }
import ./state { database, Role }

pub fn add_routes(edit router: http.Router<Text>) {
  router.with(members.slow, group => group.write("POST /staff", add))
}

data NewColleague is Json { name: Text, password: Text, role: Role }
data Colleague is Json { id: Text, name: Text, role: Role }

fn add(admin: Staff<Text>, request: Request, new: NewColleague) -> Response {
  password = members.hash_password(new.password, database)
  database.write(request, admin, (state, tx) => {
    member = members.add_account(edit tx, new.name, password, database)
    state.staff.insert(member.id, new.role)
    Created(Colleague { id: member.id, name: member.name, role: new.role }).respond()
  })
}
