// Ingots, and how they were cut.
import error
import format { Flat }
import json { Json }
import server/http { Created, Reply, Request, Response }
import server/saved_state { Tx }
import server/verbs { Verbs }
import ../access { Technician }
import ../drafting
import ../estimate { Estimate, Sample }
import ../layout { Cut, Kind, Length, Piece, PieceNumber, Totals }
import ../reading { Property }
import ../signature { Signature, sign }
import ../state { Ingot, State, check_serial_characters, database, other_ingots_are_unaffected }
import ../words { Name }
import ./paging { Page, PageQuery, PageSize, page_of }
import ./room

pub fn add_routes(edit router: http.Router<Text>) {
  router.read("GET /ingots", list)
  router.read("GET /ingots/:id", show)
  router.read("GET /ingots/:id/pieces", list_pieces)

  // There's room to list each of the largest ingot's pieces by itself, and time to redraft its
  // lots.
  router.with(http.Options { max_body: 4 << 20, cpu: 5s }, group => {
    group.write("POST /ingots", create)
    group.write("PUT /ingots/:id", correct)
  })
}

data IngotForm is Json { serial: Name, length_um: Length, cuts: List<Cut> }

data IngotView is Json {
  id: Text,
  serial: Text,
  length_um: Int,
  piece_count: Int,
  totals: Totals,
  entered: Signature,
}

fn view(id: Str, ingot: Ingot) -> IngotView {
  IngotView {
    id,
    serial: ingot.serial,
    length_um: ingot.layout.length_um,
    piece_count: ingot.layout.pieces.size,
    totals: ingot.layout.totals(),
    entered: ingot.entered,
  }
}

fn create(technician: Technician, request: Request, form: IngotForm) -> Response {
  room.with_room_for_one(left => database.write(request, technician.caller, (state, tx) => {
    left.check_for_new_work()
    (id, ingot) = (tx.new_id(), form.to_ingot(tx))
    check_serial_characters(ingot.serial)
    state.check_serial_is_free(id, ingot.serial)
    state.ingots.insert(id, ingot)
    Created(view(id, ingot)).respond()
  }))
}

data Corrected is Json { ingot: Flat<IngotView>, impact: Flat<drafting.Impact> }

// Correcting a thickness or a saw loss moves the pieces after it, so it may amend certificates too.
fn correct(technician: Technician, request: Request, id: Str, form: IngotForm) -> Response {
  room.with_room_for_one(left => database.write(request, technician.caller, (state, tx) => {
    earlier = error.found(state.ingots.get(id))
    ingot = form.to_ingot(tx)

    // A serial that's kept isn't checked, since an older build may have saved it. A new one's two
    // checks are apart for the order of refusals: characters, held pieces, memory, then a clash.
    is_new_serial = ingot.serial != earlier.serial
    if is_new_serial { check_serial_characters(ingot.serial) }
    state.check_held_pieces(id, earlier.layout, ingot.layout)
    if ingot.layout.pieces.size > earlier.layout.pieces.size { left.check_for_new_work() }
    if is_new_serial { state.check_serial_is_free(id, ingot.serial) }

    spec before = state
    state.ingots.put(id, ingot)

    // Only this ingot's lots can be out of date now.
    proof other_ingots_are_unaffected(before, state, id)
    impact = drafting.reassess_ingot(edit state, edit tx, id)
    http.json_of(200, Corrected { ingot: Flat(view(id, ingot)), impact: Flat(impact) })
  }))
}

fn IngotForm.to_ingot(self, tx: Tx) -> Ingot {
  located = layout.lay_out(@length_um, @cuts) catch refusal { fail explain(refusal, @length_um) }
  Ingot { serial: @serial, layout: located, entered: sign(tx) }
}

fn explain(refusal: layout.Refusal, length_um: Length) -> error.Error {
  match refusal {
    :wrong_total(total_um) => error.bad_request(
      "the cuts add up to {total_um} um, but the ingot is {length_um} um long",
      code: "length_mismatch",
    )
    :too_many_pieces => error.bad_request("an ingot has at most {layout.max_pieces} pieces")
    :too_many_test_slices =>
      error.bad_request("an ingot has at most {layout.max_test_slices} test slices")
  }
}

fn list(_: Technician, request: Request, query: PageQuery) -> Page<IngotView> {
  database.read(request, state => {
    page_of(state.ingots.all().page(query.from, query.limit, (id, ingot) => view(id, ingot)))
  })
}

fn show(_: Technician, request: Request, id: Str) -> IngotView {
  database.read(request, state => view(id, error.found(state.ingots.get(id))))
}

data PiecesQuery is http.Query { from: PieceNumber?, limit: PageSize = 50 }

data PieceView is Json {
  number: Int,
  kind: Kind,
  start_um: Int,
  thickness_um: Int,
  saw_loss_um: Int,
  // A wafer's estimates, for each property that has a valid reading on both sides of it.
  estimates: Map<Text, Estimate>?,
}

fn piece_view(number: Int, piece: Piece, samples: [Sample]) -> PieceView {
  Piece { kind, start_um, thickness_um, saw_loss_um } = piece
  estimates = if kind is :wafer { some(all_estimates(samples, piece)) } else { none }
  PieceView { number, kind, start_um, thickness_um, saw_loss_um, estimates }
}

fn all_estimates(samples: [Sample], wafer: Piece) -> Map<Text, Estimate> {
  var found = Map<Text, Estimate>()
  for property in Property.all {
    found[property.name] = estimate.estimate_at(samples, property, wafer) else continue
  }

  found
}

fn list_pieces(_: Technician, request: Request, id: Str, query: PiecesQuery) -> Page<PieceView> {
  database.read(request, state => {
    ingot = error.found(state.ingots.get(id))
    pieces = ingot.layout.pieces
    samples = state.samples(id, ingot.layout)
    first = query.from else 1
    end = min(first + query.limit, pieces.size + 1)
    var items = List<PieceView>()
    for number in first..end { items.push(piece_view(number, pieces[number - 1], samples)) }

    Page { items, next: if end <= pieces.size { "{end}" } else { none } }
  })
}

// For an id in a request's body. An unknown one in its path gets 404.
pub fn check_ingot(state: State, id: Str) {
  error.check(state.ingots.has(id), "no such ingot", code: "unknown_ingot")
}
