// The queue for the vat. A place in it is just a booking on a banner's cloth, so the two can't
// disagree.
part of state

import ./cloth { Booking }

const max_waiting = 100

// What the first banner in the queue is waiting for.
pub table Holdup | line: Str                           | needs_a_vote: Bool {
  lid            | "The queue waits for the lid."      | false
  dye            | "The queue needs dye. Try: feed"    | true
  rest           | "The queue needs a rest. Try: rest" | true
}

pub spec fn State.booking(self, key: BannerKey) -> Booking? {
  if @saved(key)?.cloth.stage is some(:waiting(booking)) { booking } else { none }
}

pub spec fn State.nobody_waits(self) -> Bool {
  every key: BannerKey { @booking(key) is none }
}

// Both are waiting, and the first was booked no later than the second.
spec fn State.is_booked_by(self, first: BannerKey, second: BannerKey) -> Bool {
  @booking(first) is some(a) and @booking(second) is some(b) and a.number <= b.number
}

// If a banner has been waiting since `before`, only those that were ahead of it have gained dye.
pub spec fn State.passes_nobody(self, before: State) -> Bool {
  opaque
  every waiter: BannerKey, key: BannerKey {
    if before.booking(waiter) is not none
        and @booking(waiter) is not none
        and not before.is_booked_by(key, waiter)
        and @saved(key) is some(banner) {
      every at, was in (before.saved(key)?.cloth else Cloth()).squares {
        banner.cloth.squares[at].dye() <= was.dye()
      }
    }
  }
}

// The banners that are waiting, in the order that they were booked.
pub fn State.queue(self) -> List<BannerKey> {
  claim every key: BannerKey { result.has(key) == (@booking(key) is not none) }
  claim every i in 0..result.size {
    every j in i..result.size { @is_booked_by(result[i], result[j]) }
  }

  @banners.all_by(it => it.booking_number).keys()
}

fn State.waiting_banner(self, key: BannerKey) -> (Banner, Booking) {
  banner = @banners.get(key) else panic("the queue has only banners that exist")
  :waiting(booking) = banner.cloth.stage else panic("the queue has only banners that are waiting")
  (banner, booking)
}

// Places are numbered from 1.
pub fn State.place_of(self, key: BannerKey) -> Int {
  (@queue().find(key) else panic("a banner that's waiting has a place")) + 1
}

// Returns the depth that a waiting banner has booked, and how much dye that will take.
pub fn State.booked_dip(self, key: BannerKey) -> (Row, Int) {
  (banner, booking) = @waiting_banner(key)
  (booking.depth, banner.cloth.planned_squares().count(square => square.is_green))
}

// Returns none if nobody is waiting.
pub fn State.holdup(self) -> Holdup? {
  (_, needed) = @booked_dip(try @queue().first())
  if @vat.resting_until is not none { :lid } else if needed > @vat.dye { :dye } else { :rest }
}

pub fn State.queued_by(self, dyer: Name) -> BannerKey? {
  @queue().first_where(key => key.0 == dyer)
}

// ## Booking

// A place that's new since `before` is for a banner that was dry. It's behind all the others, and
// none of those is its owner's.
pub spec fn State.books_at_the_back(self, before: State) -> Bool {
  opaque
  every key: BannerKey {
    if @booking(key) is some(added) and before.booking(key) != added {
      before.saved(key)?.cloth.stage is some(:dry) and every other: BannerKey {
        if before.booking(other) is some(held) { held.number < added.number and other.0 != key.0 }
      }
    }
  }
}

// Books a dip for the banner on a dyer's bench, and returns its place.
pub fn State.join_queue(edit self, dyer: Name, depth: Row) -> Int {
  claim @keeps_promises(old self, (old self).bench(dyer), :dyeing)
  claim identical(@dyers, old @dyers)
  claim if succeeds {
    (old self).bench_banner(dyer) is some(was)
      and was.cloth.stage is :dry
      and @bench_banner(dyer) is some(banner)
      and banner.target == was.target
      and banner.cloth.squares == was.cloth.squares
      and banner.cloth.stage is :waiting(booking)
      and booking.depth == depth
  }

  claim @books_at_the_back(old self)

  if @queued_by(dyer) is some(held) { fail Refusal.has_place(held.1) }
  (key, ahead) = (@bench_of(dyer), @queue())
  number = if ahead.last() is some(last) { @waiting_banner(last).1.number + 1 } else { 1 }
  var banner = @banner(key)
  banner.cloth.book(Booking { number, depth })
  if ahead.size >= max_waiting { fail Refusal.queue_full }

  @banners.put(key, banner)
  @news.announce("{dyer} queues {key.1}.", by: dyer)
  ahead.size + 1
}

pub fn State.leave_queue(edit self, dyer: Name) {
  claim @keeps_promises(old self, (old self).queued_by(dyer), :plain)

  key = @queued_by(dyer) else fail Refusal.no_place
  var banner = @waiting_banner(key).0
  banner.cloth.end_wait()
  @banners.put(key, banner)
  @news.announce("{dyer} leaves the queue.", by: dyer)
}

// ## Turns

// Every banner is as it was `before`, or has had its turn and hangs for as long as that vat called
// for.
spec fn State.only_took_turns(self, before: State, now: Moment) -> Bool {
  every key: BannerKey {
    @saved(key) == before.saved(key)
      or (has_had_turn(before.saved(key), @saved(key), now)
        and @saved(key)?.cloth.stage is some(:airing(until))
        and until >= now + before.vat.airing_time())
  }
}

// The banners that have stopped waiting since `before` were all ahead of those that haven't.
pub spec fn State.served_in_order(self, before: State) -> Bool {
  opaque
  every served: BannerKey, waiter: BannerKey {
    if before.booking(served) is not none
        and @booking(served) is none
        and @booking(waiter) is not none {
      before.is_booked_by(served, waiter)
    }
  }
}

// Nobody is waiting, or else the vat really can't take the first dip.
pub spec fn State.has_no_turn_due(self) -> Bool {
  opaque
  first = @queue().first() else return true
  @saved(first) is some(banner)
    and (@vat.resting_until is not none
      or @vat.air >= vat.spoiling_air
      or banner.cloth.planned_squares().count(square => square.is_green) > @vat.dye)
}

// Takes every turn that the vat is ready for, and tells the yard if it newly needs tending.
pub fn State.move_queue(edit self, now: Moment) {
  claim @accounts_for_dye(old self)
  claim @only_took_turns(old self, now)
  claim @served_in_order(old self) and @passes_nobody(old self) and @has_no_turn_due()
  claim @vat.air >= old @vat.air and identical(@dyers, old @dyers)

  loop {
    invariant @accounts_for_dye(old self) and @vat.air >= old @vat.air
    invariant @only_took_turns(old self, now) and @served_in_order(old self)

    if not @take_first_turn(now) { break }
  }

  holdup = @holdup()
  if holdup == @last_holdup { return }
  @last_holdup = holdup
  if holdup is some(cause) and cause.needs_a_vote { @news.announce(cause.line) }
}

// Dips and hangs the first banner, if there is one and the vat can take it. Returns whether it did.
fn State.take_first_turn(edit self, now: Moment) -> Bool {
  claim @accounts_for_dye(old self)
  claim @only_took_turns(old self, now)
  claim @served_in_order(old self)
  claim @vat.air >= old @vat.air

  // The dip is refused only for the state of the vat, and then nothing changes.
  claim result != (old self).has_no_turn_due()
  claim if not result { identical(self, old self) }

  // The first banner gains what the vat loses, and hangs for just as long as after any dip.
  claim if result {
    (old self).queue().first() is some(first)
      and @spares_other_banners(old self, first)
      and (old self).saved(first) is some(was)
      and @saved(first) is some(banner)
      and banner.cloth.dye() - was.cloth.dye() == old @vat.dye - @vat.dye
      and banner.cloth.stage == :airing(now + (old @vat).airing_time())
  }

  key = @queue().first() else return false
  (waiting, booking) = @waiting_banner(key)
  var banner = waiting
  banner.cloth.end_wait()
  taken = @vat.dip(edit banner.cloth, booking.depth) catch _ { return false }
  until = banner.cloth.hang(now) catch _ { panic("a banner that was just dipped is dripping") }
  @banners.put(key, banner)

  turn = "has its turn, takes {taken} dye, and hangs for {time_left(until, now)}"
  @news.announce("{full_title(key)} {turn}. {@vat.levels()}")
  true
}

// A command has three parts: what was due, the action itself, and the turns that it brings on. If
// none of them passes anybody, nor does the whole.
pub proof fn a_command_passes_nobody(
  start: State,
  ready: State,
  acted: State,
  moved: State,
  now: Moment,
) {
  require every key: BannerKey { has_only_waited(start.saved(key), ready.saved(key), now) }
  require acted.books_at_the_back(ready), moved.only_took_turns(acted, now)
  require ready.passes_nobody(start), acted.passes_nobody(ready), moved.passes_nobody(acted)
  claim moved.passes_nobody(start)

  // A banner that's waiting at both ends has had the same booking all along.
  prove every key: BannerKey {
    if start.booking(key) is not none and moved.booking(key) is not none {
      ready.booking(key) == start.booking(key) and acted.booking(key) == start.booking(key)
    }
  }
}
