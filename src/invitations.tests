// Runs generated histories of invitations against the server, and against a plain model of who may
// get in, and as what.
import json { Json }
import server/scenarios { TestClient }
import ./scene { accept_invitation, add_customer, log_in, with_server }

const names: List<Text> = ["ann", "bo", "cy"]

type NameIndex = Int where 0 <= it <= 2
type Choice = Int where 0 <= it <= 5  // It wraps around the admins or the codes that there are.
type Role = customer | technician | quality_manager | admin

type Step = invite(Choice, NameIndex, Role) | join(Choice) | remove(NameIndex)

// `code` is the latest that they were given, until they join, and `invited_by` is its admin's id.
data Person { id: Text, name: Text, role: Role, code: Text?, invited_by: Text }
data Admin { id: Text, client: TestClient }

data Model {
  customer: Text,
  admins: List<Admin>,             // Those who have joined. The first is root, who stays.
  people: List<Person> = [],       // Everyone but root.
  codes: List<(Text, Text)> = [],  // Every code so far, with its name. The newest is first.
}

fn Model.invite(edit self, by: Admin, name: Str, role: Role) {
  var form = json.object().put("name", name).put("role", role.name)
  if role is :customer { form = form.put("customer", @customer) }
  reply = by.client.post("/people", form.finish())

  has_joined = @people.any(person => person.name == name and person.code is none)
  expect reply.status() == if has_joined { 409 } else { 201 }
  if has_joined { return }
  code = reply.text_at("code")
  @codes.insert(0, (copy name, copy code))
  @people.retain(person => person.name != name)
  @people.push(Person { id: reply.text_at("id"), name, role, code, invited_by: by.id })
}

fn Model.join(edit self, name: Str, code: Str) {
  invited = @people.find_where(person => {
    person.code == code and @admins.any(admin => admin.id == person.invited_by)
  })

  expect accept_invitation(name, code).status() == if invited is none { 403 } else { 204 }
  at = invited else return
  @people[at].code = none
  if @people[at].role is :admin {
    @admins.push(Admin { id: @people[at].id, client: log_in(name) })
  }
}

fn Model.remove(edit self, name: Str) {
  at = @people.find_where(person => person.name == name) else return
  id = @people.remove(at).id
  expect @admins[0].client.delete("/people/{id}").status() == 204
  @admins.retain(admin => admin.id != id)
}

data Listed { name: Text, role: Text, customer: Text?, has_joined: Bool }
data Page is Json { items: List<Listed> }

fn Model.compare(self) {
  page = json.try_decode<Page>(@admins[0].client.get("/people").body) else panic("it's a page")
  expected = @people.map(person => Listed {
    name: person.name,
    role: person.role.name,
    customer: if person.role is :customer { @customer } else { none },
    has_joined: person.code is none,
  })

  expect page.items[1..].sorted_by(it => it.name[..]) == expected.sorted_by(it => it.name[..])
}

fn Model.play(edit self, step: Step) {
  match step {
    :invite(by, name, role) => @invite(@admins[by % @admins.size], names[name], role)
    :join(at) => {
      (name, code) = @codes[at % @codes.size]
      @join(name, code)
    }
    :remove(name) => @remove(names[name])
  }

  @compare()
}

// Ann is a second admin, and has invited Bo.
const opening: List<Step> = [:invite(0, 0, :admin), :join(0), :invite(1, 1, :technician)]

test "just the invitations that are in force let someone in" (steps: List<Step>) with scenarios {
  set_time_limit(10m)
  with_server(() => {
    root = Admin { id: "root", client: log_in("root") }
    var model = Model { customer: add_customer(root.client, "Acme"), admins: [root] }
    for step in opening + steps { model.play(step) }
    for at in 0..model.codes.size {
      (name, code) = model.codes[at]
      model.join(name, code)
    }

    model.compare()
  })
}
