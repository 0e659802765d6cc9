// What people do with their own accounts.
import json { Json }
import server/account { Password }
import server/http { Anyone, NoLimit, Request, Response, SignedIn }
import server/members
import server/password_reset
import server/saved_state { Draft }
import server/verbs { Verbs }
import ../access
import ../state { database }

pub fn add_routes(edit router: http.Router<Text>) {
  router.write("POST /logout", log_out)

  // Hashing a password needs a longer time limit.
  router.with(members.slow, group => {
    group.write("POST /join", join)
    group.write("POST /login", log_in)
    group.write("POST /password", change_password)
  })
}

data Acceptance is Json { code: Text, password: Password }

// Accepts an invitation. The library limits the rate of attempts itself.
fn join(_: Anyone<NoLimit>, request: Request, form: Acceptance) -> Response {
  Acceptance { code, password } = form
  password_reset.finish(request, code, password, database, (Draft { state, tx }, member) => {
    access.check_inviter(state, tx, member.id)
    state.inviters.remove(member.id)
    http.empty(204)
  })
}

// The library limits the rate of guesses itself.
fn log_in(_: Anyone<NoLimit>, request: Request) -> Response {
  members.log_in_by_name(request, database)
}

fn log_out(caller: SignedIn<Text>, request: Request) -> Response {
  members.log_out(request, caller, database)
}

data PasswordChange is Json { old_password: Password, password: Password }

// This ends the caller's sessions, and responds with the token of a new one.
fn change_password(caller: SignedIn<Text>, request: Request, form: PasswordChange) -> Response {
  members.new_password(request, caller, form.old_password, form.password, database, (_, _) => {
    http.json(200, `{}`)
  })
}
