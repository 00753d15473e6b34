// Short ways to make calls and read their answers. Unless it's given a time `at`, each call is made
// at the store's own time.
import fefo { Delivery, Lot, LotId, Life, Need, Quantity, RequestId, Store }
import /test/times { hour }

pub fn empty_store() -> Store { Store.new(hour(0)) }

pub fn stock(
  edit store: Store,
  quantity: Quantity,
  expires: Moment,
  ready: Moment = hour(0),
  at: Moment? = none,
) -> LotId {
  store.receive(Delivery { quantity, expires_at: expires, ready_at: ready }, at else store.now())
}

// Makes an ordinary request.
pub fn ask(
  edit store: Store,
  amount: Quantity,
  due: Moment = hour(0),
  life: Life = 0s,
  at: Moment? = none,
) -> RequestId {
  store.request(Need { amount, min_life: life, due_at: due }, at else store.now())
}

// Makes a firm request.
pub fn book(edit store: Store, amount: Quantity, due: Moment = hour(0), life: Life = 0s) {
  _ = store.request(Need { amount, min_life: life, due_at: due, is_firm: true }, store.now())
}

pub fn move(edit store: Store, id: Int, to: Moment, at: Moment? = none) {
  store.reschedule(RequestId(id), to, at else store.now())
}

pub fn waiting_ids(store: Store) -> List<RequestId> { store.waiting().map(request => request.id) }

// The id and the due time of each request that's waiting.
pub fn turns(store: Store) -> List<(Int, Moment)> {
  store.waiting().map(request => (Int(request.id), request.due_at))
}

// Takes the events, and returns a row for each portion that was issued.
pub fn issued_portions(edit store: Store) -> List<(RequestId, LotId, Int)> {
  var rows = List<(RequestId, LotId, Int)>()
  for event in store.take_events() {
    :issued(issue) = event else continue
    for portion in issue.portions { rows.push((issue.request.id, portion.id, portion.quantity)) }
  }

  rows
}

// For each firm request, its id, its units of each lot as in "3 of 1", and how many it's short.
pub fn booked(store: Store) -> List<(Int, Text, Int)> {
  store.bookings()
    .map(booking => (Int(booking.request.id), describe(booking.portions), booking.short))
}

// Takes the events, and returns the id and the units of each request that was filled.
pub fn issued(edit store: Store) -> List<(Int, Text)> {
  store.take_events().filter_map(event => if event is :issued(issue) {
    (Int(issue.request.id), describe(issue.portions))
  } else {
    none
  })
}

fn describe(portions: [Lot]) -> Text {
  portions.map(lot => "{lot.quantity} of {lot.id}").join(", ")
}

// A lot's units, its id and its delivery, as in "3 of 2 from 1".
pub fn origin(lot: Lot) -> Text { "{lot.quantity} of {lot.id} from {lot.delivery}" }
