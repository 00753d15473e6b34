// What firm requests reserve, and how they come to be filled.
import ./lots { Lot, LotId, Quantity }
import ./requests { Issue, Request, RequestId, units_issued_from }
import ./reservations { Reservation, Reservations }
import ./roster { Roster }
import ./shelf { Shelf }

// A firm request that's waiting. Each portion is a lot with the quantity that's reserved from it,
// and the one that expires soonest is first.
pub data Booking { request: Request, portions: List<Lot>, short: Int }

pub type Bookings {
  pub readonly roster: Roster = Roster.new(),
  pub readonly reservations: Reservations = Reservations.new(),
  // The first request that was made, or lost units, since they all last collected. Those ahead of
  // it can't collect until there's a new offer.
  retry_from: RequestId? = none,
}
  // A request is short of just what it hasn't reserved, and nothing is reserved for any other.
  claim every id: RequestId {
    @reservations.units_for(id)
      == if @roster.get(id) is some(found) { found.request.amount - found.short } else { 0 }
  }

  claim every id: RequestId {
    every lot: LotId {
      if @reservations.get(id, lot) is some(found) { @roster.get(id)?.request == found.request }
    }
  }

pub fn Bookings.new() -> Bookings { Bookings {} }

// Returns the requests in the order in which they were made.
pub fn Bookings.list(self, shelf: Shelf) -> List<Booking> {
  @roster.list().map(found => Booking {
    request: found.request,
    portions: @reservations.portions(found.request.id, shelf),
    short: found.short,
  })
}

// Adds a request, which collects when they're next served.
pub fn Bookings.add(edit self, request: Request) {
  @roster.put(request, short: request.amount)
  @retry(request.id)
}

// Withdraws a request, if it's here, and frees its units.
pub fn Bookings.cancel(edit self, id: RequestId, edit shelf: Shelf) {
  while @reservations.first_for(id) is some(reservation) { @free(reservation, edit shelf) }
  @roster.remove(id)
}

// Works out again when the reservations on a lot lapse, after it has been held or opened.
pub fn Bookings.review(edit self, lot: Lot, now: Moment) {
  var before: RequestId? = none
  while @reservations.last_on(lot.id, before) is some(reservation) {
    @reservations.put(Reservation.of(reservation.request, lot, reservation.quantity, now))
    before = reservation.request.id
  }
}

// Accounts for reserved units that have left a lot, starting with the request that was made last.
// If they went `into` another lot, they stay reserved there.
pub fn Bookings.take_from(edit self, lot: LotId, units: Int, into: LotId? = none) {
  var left = units
  while left > 0 {
    reservation = @reservations.last_on(lot) else panic("the units were reserved")
    quantity = min(left, reservation.quantity)
    if into is some(part) {
      @move(reservation, quantity, part)
    } else {
      @take_back(reservation, quantity)
    }

    left -= quantity
  }
}

fn Bookings.move(edit self, reservation: Reservation, quantity: Quantity, into: LotId) {
  @reservations.reduce(reservation, quantity)
  total = @reservations.quantity_of(reservation.request.id, into) + quantity
  @reservations.put(Reservation { ..reservation, lot: into, quantity: total })
}

// Frees what no longer suits, has each request collect, and fills those that can be.
pub fn Bookings.serve(edit self, edit shelf: Shelf) -> List<Issue> {
  @free_lapsed(edit shelf)
  @collect(edit shelf)
  @fill_ready(edit shelf)
}

fn Bookings.free_lapsed(edit self, edit shelf: Shelf) {
  while @reservations.first_lapsed(shelf.now) is some(reservation) {
    @free(reservation, edit shelf)
  }
}

fn Bookings.free(edit self, reservation: Reservation, edit shelf: Shelf) {
  @take_back(reservation, reservation.quantity)

  // If the lot has expired, its reserved units were written off with the rest.
  if shelf.get(reservation.lot) is not none {
    shelf.unreserve(reservation.lot, reservation.quantity)
  }
}

// Leaves a request short of some or all of the units in one of its reservations.
fn Bookings.take_back(edit self, reservation: Reservation, quantity: Quantity) {
  request = reservation.request
  @reservations.reduce(reservation, quantity)
  @roster.put(request, short: @roster.short_of(request.id) + quantity)
  @retry(request.id)
}

fn Bookings.retry(edit self, id: RequestId) { @retry_from = min(id, @retry_from else id) }

// Each request that's short, in the order in which they were made, reserves all that it can.
fn Bookings.collect(edit self, edit shelf: Shelf) {
  var start = if shelf.has_new_offer { RequestId(Int.min_value()) } else { @retry_from else return }
  @retry_from = none
  if not @roster.has_short() { return }
  shelf.start_index()
  while @roster.first_to_collect(shelf, start) is some((request, id)) {
    @reserve(request, id, edit shelf)
    start = request.id
  }
}

// Reserves as many of a lot's free units as a request is short of.
fn Bookings.reserve(edit self, request: Request, id: LotId, edit shelf: Shelf) {
  short = @roster.short_of(request.id)
  quantity = min(short, shelf.free_in(id))
  shelf.reserve(id, quantity)
  lot = shelf.get(id) else panic("the lot was offered")
  total = @reservations.quantity_of(request.id, id) + quantity
  @reservations.put(Reservation.of(request, lot, total, shelf.now))
  @roster.put(request, short: short - quantity)
}

// Fills each request that's due and fully reserved. Each takes just its own units, so the order
// only matters to the events.
fn Bookings.fill_ready(edit self, edit shelf: Shelf) -> List<Issue> {
  var issues = List<Issue>()
  while @roster.first_ready(shelf.now) is some(request) { issues.push(@fill(request, edit shelf)) }
  issues.sort_by(issue => issue.request.id)
  issues
}

fn Bookings.fill(edit self, request: Request, edit shelf: Shelf) -> Issue {
  portions = @reservations.draw(request, edit shelf)
  @roster.remove(request.id)
  Issue.of(request, shelf.now, portions)
}
