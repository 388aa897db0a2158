// Logging in and out. Nobody signs up: whoever runs the server appoints the admin, who adds each
// other account, in staff.stet.
import json { Json }
import server/account { Password }
import server/http { Anyone, NoLimit, Request, Response, SignedIn }
import server/members
import server/saved_state { Draft }
import server/verbs { Verbs }
import ./state { admin_role, database }

pub fn add_routes(edit router: http.Router<Text>) {
  router.write("POST /logout", log_out)

  // These hash a password, so they get a longer time limit.
  router.with(members.slow, group => {
    group.write("POST /login", log_in)
    group.write("POST /password", change_password)
  })
}

// If ADMIN_NAME is new, adds that admin and removes any others, in one change. The library never
// takes a name twice, so a start with the old settings doesn't bring an old admin back.
pub fn appoint_admin() {
  members.add_admin_from_env_with(
    "ADMIN_NAME",
    "ADMIN_PASSWORD",
    database,
    role: admin_role,
    (Draft { tx, .. }, admin) => {
      for member in tx.members.list().items {
        if member.role >= admin_role and member.id != admin.id {
          members.remove_account(edit tx, member.id, members.allowed_by_app(), database)
        }
      }
    },
  )
}

// server/members limits the rate of logins itself.
fn log_in(_: Anyone<NoLimit>, request: Request) -> Response {
  members.log_in_by_name(request, database)
}

fn log_out(caller: SignedIn<Text>, request: Request) -> Response {
  members.log_out(request, caller, database)
}

data NewPassword is Json { password: Password, new_password: Password }

// This ends the caller's sessions, and responds with a new token.
fn change_password(caller: SignedIn<Text>, request: Request, new: NewPassword) -> Response {
  members.new_password(request, caller, new.password, new.new_password, database, (_, member) => {
    member.to_response()
  })
}
