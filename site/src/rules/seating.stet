// Decides which side of its department's freezes each phone goes on. Without freezes, it's safest
// to serve the most urgent first. With them, a batch may need days that a more urgent one can
// spare. suggestion.stet says where this comes in.
import ./desk { Booking, Desk, Request }

// The places that requests hold at the desk. Each has phones only on days when they're in time.
type Seating {
  room: List<Int>,
  held: List<Map<Size, Int>>,  // For each day, this has the phones of each request that's on it.
}

// Phones that are being seated for the first time come from no day.
data Move { request: Size, from: Size?, to: Size }

fn Seating.new(room: List<Int>) -> Seating { Seating { room, held: List.filled(room.size, Map()) } }

// Cuts each request into parts that no freeze interrupts, unless they're late. If the parts are
// served by their deadlines, a phone is late only if seating it would make one as urgent late. The
// requests come most urgent first, and each is free of fees from its day in `fee_free`.
pub fn parts(requests: [Request], fee_free: [Size], help_desk: Desk) -> List<List<Request>> {
  if requests.all(it => it.is_frozen.is_empty()) { return requests.map(it => [it]) }

  (in_time, room) = most_in_time(requests, help_desk.room)
  seating = with_fewer_fees(requests, fee_free, in_time, room)

  // A department's phones go in order, whichever of its requests found each place.
  var places = Map<Text, Deque<Booking>>(), found = List<List<Request>>()
  for number, holders in seating.held {
    for index, count in holders {
      places.get_or_insert(requests[index].department, Deque()).push_back(Booking { number, count })
    }
  }

  for index, request in requests {
    own = take_first(edit places.get_or_insert(request.department, Deque()), in_time[index])
    found.push(if request.is_frozen.is_empty() { [request] } else { cut(request, own) })
  }

  found
}

// How many of each request's phones can be in time, and the room that the late ones leave for them.
fn most_in_time(requests: [Request], take room: List<Int>) -> (List<Int>, List<Int>) {
  var seating = Seating(room), in_time = List<Int>()
  for index, request in requests {
    var late = seating.seat(requests, index, request.phones)
    in_time.push(request.phones - late)
    for number in max(request.from, request.deadline)..room.size {
      if not request.can_use(number) { continue }
      count = min(late, seating.room[number])
      seating.room[number] -= count
      room[number] -= count
      late -= count
    }
  }

  (in_time, room)
}

// Seats the phones that can be in time as late as they can go, and free of fees if they all can be.
fn with_fewer_fees(
  requests: [Request],
  fee_free: [Size],
  in_time: [Int],
  room: List<Int>,
) -> Seating {
  var waiting = List<Request>(), starts = Map<Text, Size>()
  for index, request in requests {
    edit from = starts.get_or_insert(request.department, request.from)
    from = max(from, min(fee_free[index], request.deadline))
    waiting.push(Request { ..request, from })
  }

  var seating = Seating(room)
  for index in reverse 0..requests.size {
    // It goes a little early if it has to, then earlier, and only then makes another pay.
    var left = seating.seat(waiting, index, in_time[index]), step = 1
    while left > 0 and waiting[index].from > requests[index].from {
      waiting[index].from = max(waiting[index].from - step, requests[index].from)
      left = seating.seat(waiting, index, left)
      step *= 2
    }

    if seating.seat(requests, index, left) > 0 { panic("these phones were all seated before") }
  }

  seating
}

// Seats some of a request's phones, and returns how many it couldn't.
fn Seating.seat(edit self, requests: [Request], index: Size, phones: Int) -> Int {
  var left = phones
  while left > 0 {
    chain = @chain_for(requests, index) else break
    var count = min(left, @room[chain[0].to])
    for move in chain {
      if move.from is some(number) { count = min(count, @phones_on(number, move.request)) }
    }

    for move in chain {
      @add(move.to, move.request, count)
      if move.from is some(number) { @add(number, move.request, -count) }
    }

    left -= count
  }

  left
}

fn Seating.phones_on(self, number: Size, request: Size) -> Int { @held[number].get(request) else 0 }

fn Seating.add(edit self, number: Size, request: Size, count: Int) {
  @room[number] -= count
  @held[number].get_or_insert(request, 0) += count
  if @phones_on(number, request) == 0 { _ = @held[number].swap_remove(request) }
}

// The fewest moves that make a place for a request. The first goes to a day with room, each of the
// others to the day that the one before has left, and the last is the request's own.
fn Seating.chain_for(self, requests: [Request], newcomer: Size) -> List<Move>? {
  var unseen = List.filled_by(@room.size, it => Size(it)), moves = Map<Size, Move>()
  var asked = Set.of([newcomer]), movers = Deque<(Size, Size?)>()
  movers.push_back((newcomer, none))
  while movers.pop_front() is some((mover, from)) {
    request = requests[mover]
    first = unseen.partition_point(it => it < request.from)
    for position in reverse first..unseen.partition_point(it => it < request.deadline) {
      if not request.can_use(unseen[position]) { continue }
      number = unseen.remove(position)
      moves[number] = Move { request: mover, from, to: number }
      if @room[number] > 0 { return chain_to(number, moves) }

      for other, _ in @held[number] {
        if not asked.has(other) { movers.push_back((other, number)) }
        asked.add(other)
      }
    }
  }

  none
}

// `moves` has the move that would fill each day.
fn chain_to(free_day: Size, moves: Map<Size, Move>) -> List<Move> {
  var chain = List<Move>(), next: Size? = free_day
  while next is some(number) {
    move = moves.get(number) else panic("a day is only left for another's move")
    chain.push(move)
    next = move.from
  }

  chain
}

fn take_first(edit places: Deque<Booking>, phones: Int) -> List<Booking> {
  var taken = List<Booking>(), left = phones
  while left > 0 {
    place = places.pop_front() else panic("each phone that's in time has a place")
    count = min(left, place.count)
    taken.push(Booking { ..place, count })
    if count < place.count {
      places.push_front(Booking { ..place, count: place.count - count })
    }

    left -= count
  }

  taken
}

// Makes a part of the phones that are between each two freezes. The rest are late.
fn cut(request: Request, in_time: [Booking]) -> List<Request> {
  var found = List<Request>()
  for place in in_time {
    if found.last() is some(part) and place.number < part.deadline {
      found[found.size - 1].phones += place.count
      continue
    }

    var from = place.number, deadline = place.number
    while from > 0 and request.can_use(from - 1) { from -= 1 }
    while deadline < request.deadline and request.can_use(deadline) { deadline += 1 }
    found.push(Request { ..request, phones: place.count, from, deadline })
  }

  late = request.phones - in_time.sum(it => it.count)
  if found.last()?.deadline == request.deadline {
    found[found.size - 1].phones += late
  } else if late > 0 {
    found.push(Request { ..request, phones: late, from: request.deadline })
  }

  found
}
