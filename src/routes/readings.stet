// Entering, correcting and discarding readings.
import error
import format { Flat }
import json { Json }
import server/http { Created, Reply, Request, Response }
import server/saved_state { Tx }
import server/verbs { Verbs }
import ../access { Technician }
import ../drafting
import ../layout { PieceNumber }
import ../reading { Property, Reading, Value, Withdrawal }
import ../signature { sign }
import ../state { State, database, other_ingots_are_unaffected }
import ../words { Remark }
import ./paging { Page, PageQuery, page_of }
import ./room
import ./unsaved { ReadingKey }

pub fn add_routes(edit router: http.Router<Text>) {
  router.read("GET /ingots/:id/readings", list)

  // These may redraft every lot of the largest ingot, which mustn't fail on a slow machine.
  router.with(http.Options { cpu: 5s }, group => {
    group.write("POST /ingots/:id/readings", enter)

    // A route with its own time limit doesn't queue behind the others before its handler runs, so
    // it's tracked as unsaved at once. It's also run if its caller has given up. `withdrawn_by`,
    // below, has to match these paths.
    group.with(http.Options { time_limit: 30s, slow: :finish }, withdrawals => {
      withdrawals.write("POST /ingots/:id/readings/:number/correct", correct)
      withdrawals.write("POST /ingots/:id/readings/:number/discard", discard)
    })
  })
}

// The reading that a request would withdraw. This reads the path for itself, since a request that's
// refused before its handler runs has no parameters.
pub fn withdrawn_by(request: Request) -> ReadingKey? {
  if request.method != "POST" { return none }
  ["", "ingots", ingot, "readings", number, "correct" | "discard"] =
    request.path.split('/').list() else return none
  (copy ingot, try number.to_int())
}

data ReadingView is Json { number: Int, reading: Flat<Reading> }

fn list(_: Technician, request: Request, id: Str, query: PageQuery) -> Page<ReadingView> {
  database.read(request, state => {
    if not state.ingots.has(id) { fail error.not_found() }
    rows = state.readings.all().under(id)
    page_of(rows.page(query.from, query.limit, ((_, number), row) => ReadingView {
      number,
      reading: Flat(row),
    }))
  })
}

data NewReading is Json { slice: PieceNumber, property: Property, value: Value }

fn enter(technician: Technician, request: Request, id: Str, new: NewReading) -> Response {
  room.as_large_write(() => database.write(request, technician.caller, (state, tx) => {
    NewReading { slice, property, value } = new
    ingot = error.found(state.ingots.get(id))
    if ingot.layout.find(:test_slice, slice) is none {
      fail error.bad_request("piece {slice} isn't a test slice", code: "not_a_test_slice")
    }

    added = add(edit state, id, Reading { slice, property, value, entered: sign(tx) })
    Created(follow_up(edit state, edit tx, id, added)).respond()
  }))
}

data Correction is Json { value: Value, reason: Remark }

// Withdraws a reading and enters its replacement in one change, so no wafer is ever without either.
fn correct(
  technician: Technician,
  request: Request,
  id: Str,
  number: Int,
  form: Correction,
) -> Response {
  write_withdrawal(technician, request, id, number, (state, tx) => {
    entered = sign(tx)
    withdrawal = Withdrawal { reason: form.reason, replaced_by: next_number(state, id), entered }
    Reading { slice, property, value, .. } = withdraw(edit state, id, number, withdrawal)
    if value == form.value {
      fail error.conflict("the reading already has that value", code: "unchanged")
    }

    added = add(edit state, id, Reading { slice, property, value: form.value, entered })
    Created(follow_up(edit state, edit tx, id, added)).respond()
  })
}

data Discard is Json { reason: Remark }

fn discard(
  technician: Technician,
  request: Request,
  id: Str,
  number: Int,
  form: Discard,
) -> Response {
  write_withdrawal(technician, request, id, number, (state, tx) => {
    withdrawal = Withdrawal { reason: form.reason, replaced_by: none, entered: sign(tx) }
    withdrawn = withdraw(edit state, id, number, withdrawal)
    discarded = ReadingView { number, reading: Flat(withdrawn) }
    http.json_of(200, follow_up(edit state, edit tx, id, discarded))
  })
}

// The tracking goes outside, so that it covers the wait for other writes.
inline fn write_withdrawal(
  technician: Technician,
  request: Request,
  ingot: Str,
  number: Int,
  change: saved_state.Edit<State, Response>,
) -> Response {
  unsaved.track(ingot, number, () => {
    room.as_large_write(() => database.write(request, technician.caller, change))
  })
}

data Outcome is Json { reading: Flat<ReadingView>, impact: Flat<drafting.Impact> }

fn follow_up(edit state: State, edit tx: Tx, ingot: Str, changed: ReadingView) -> Outcome {
  impact = drafting.reassess_ingot(edit state, edit tx, ingot)
  Outcome { reading: Flat(changed), impact: Flat(impact) }
}

fn next_number(state: State, ingot: Str) -> Int { state.readings.count_under(ingot) + 1 }

fn add(edit state: State, ingot: Str, new: Reading) -> ReadingView {
  claim if (old state).follows_readings_except(ingot) { state.follows_readings_except(ingot) }

  number = next_number(state, ingot)
  if state.readings.has_conflict((ingot, number), new) {
    fail error.conflict(
      "correct or discard this slice's reading of that property",
      code: "already_measured",
    )
  }

  state.readings.insert((ingot, number), new)
  proof other_ingots_are_unaffected(old state, state, ingot)
  ReadingView { number, reading: Flat(new) }
}

fn withdraw(edit state: State, ingot: Str, number: Int, withdrawal: Withdrawal) -> Reading {
  claim if (old state).follows_readings_except(ingot) { state.follows_readings_except(ingot) }

  var found = error.found(state.readings.get((ingot, number)))
  if found.withdrawal is not none {
    fail error.conflict("the reading has already been withdrawn", code: "already_withdrawn")
  }

  found.withdrawal = withdrawal
  state.readings.put((ingot, number), found)
  proof other_ingots_are_unaffected(old state, state, ingot)
  found
}
