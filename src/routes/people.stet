// An admin invites and removes people. Nobody can join without an invitation.
import error
import json { Json }
import server/auth
import server/http { Created, Reply, Request, Response }
import server/members
import server/password_reset
import server/verbs { Verbs }
import ../access { Admin }
import ../role { Role }
import ../state { database }
import ./customers { check_customer }
import ./paging { Page, PageQuery }

pub fn add_routes(edit router: http.Router<Text>) {
  router.write("POST /people", invite)
  router.read("GET /people", list)
  router.write("DELETE /people/:id", remove)
}

data NewPerson is Json { name: Text, role: Role, customer: Text? }
data PersonView is Json { id: Text, name: Text, role: Role, customer: Text?, has_joined: Bool }

// Responds with a code for the admin to hand over, with which the person chooses a password.
// Inviting someone who hasn't joined yet replaces their earlier invitation.
fn invite(admin: Admin, request: Request, new: NewPerson) -> Response {
  error.check(
    (new.role is :customer) == (new.customer is not none),
    "name a customer for the role customer, and for no other role",
  )

  code = auth.new_token()
  response = database.write(request, admin, (state, tx) => {
    // `as_staff` wouldn't cover an invited admin. Either way, someone who has joined gets 409.
    permission = members.allowed_by_app()
    member = password_reset.invite_by_hand(edit tx, new.name, code, permission, database)
    members.set_role(edit tx, member.id, new.role.rank, permission, database)
    state.inviters.put(member.id, tx.user_id)
    state.contacts.remove(member.id)
    if new.customer is some(customer) {
      check_customer(state, customer)
      state.contacts.insert(member.id, customer)
    }

    view = PersonView {
      id: member.id,
      name: member.name,
      role: new.role,
      customer: new.customer,
      has_joined: false,
    }

    Created(view).respond()
  })

  response.with_token("code", code)
}

fn list(_: Admin, query: PageQuery) -> Page<PersonView> {
  page = database.members().list(query.from, query.limit)
  state = database.state()
  items = page.items.map(member => PersonView {
    id: member.id,
    name: member.name,
    role: role.of_rank(member.role),
    customer: state.contacts.get(member.id),
    has_joined: not member.invited,
  })

  Page { items, next: page.next }
}

// What they entered or released stays, under their name.
fn remove(admin: Admin, request: Request, id: Str) -> Response {
  database.write(request, admin, (state, tx) => {
    // An admin may remove another who has left, but never themselves, so one always remains.
    if id == tx.user_id {
      fail error.conflict("you can't remove yourself", code: "own_account")
    }

    members.remove_account(edit tx, id, members.allowed_by_app(), database)
    state.inviters.remove(id)
    state.contacts.remove(id)
    http.empty(204)
  })
}
