// The services that are going on or still being watched. It's all that connections share.
import tasks
import ./budget { Budget, memory_per_place, memory_per_typist, promised_room }
import ./feed { Ending, Feed, Status }
import ./pacer { Caption }
import ./pin { Pin }
import ./protocol { Problem }
import ./service_clock { ServiceClock }
import ./terms { Terms }

const max_homes = 100
const feed_changed = tasks.Notify.new()

pub shared port Services = Directory {
  open,
  add_caption,
  set_clock,
  finish,
  is_replaced,
  close,
  join,
  status,
  revision,
  caption,
  leave,
}

// A typist's hold on its service's name, which it gives up however its connection ends.
pub unique type Lease { pub readonly id: Int } cleanup close_now(id)

// A home's place at one service, and how that stood when it joined.
pub unique type Seat {
  id: Int,
  pub readonly service_id: Int,
  pub readonly terms: Terms,
  pub readonly joined_at: Duration,
  pub readonly missed_count: Size,  // of the service's captions
} cleanup Services.leave(service_id, id)

// It's kept until its typist and all its homes have gone.
data Listing {
  feed: Feed,
  pin: Pin?,
  has_typist: Bool = true,
  seats: Set<Int> = Set(),
  room: Size = promised_room,  // the memory that's set aside for its feed
}

fn Listing.share(self) -> Int {
  @room + if @has_typist { memory_per_typist } else { 0 }
}

// An id is never used twice, so no home hears of a later service with the same name.
pub type Directory {
  budget: Budget,
  free_memory: Size,
  last_id: Int = 0,
  names: Map<Text, Int> = Map(),  // the id of each name's service
  listings: Map<Int, Listing> = Map(),
}
  claim every _, listing in @listings { listing.seats.size <= 100 }
  claim every id, _ in @listings { id <= @last_id }
  // No memory is set aside twice, and a service keeps its own for as long as it has a typist.
  claim @free_memory + @listings.values().sum(listing => listing.share()) == @budget.memory
  claim every _, listing in @listings { not listing.has_typist or listing.room >= promised_room }
  // A service has at most one name, and none once it's been replaced.
  claim every name, id in @names {
    every other, other_id in @names { id != other_id or name == other }
  }
  claim every _, id in @names {
    @listings.get(id) is some(listing) and listing.has_typist and not listing.feed.is_replaced
  }
  // A service keeps the pin that it was started with.
  claim every method except [listing] {
    every id, listing in old @listings {
      if @listings.get(id) is some(kept) { kept.pin == listing.pin }
    }
  }

pub fn Directory.new(budget: Budget) -> Directory {
  Directory { budget, free_memory: budget.memory }
}

// What to wait on for a service's feed to change.
pub fn changes_to(id: Int) -> tasks.Notify { feed_changed.derive(id) }

// ## For typists

// With the right pin, it replaces the service that has the name. That one keeps its place until its
// typist has been sent the last captions, since it holds its memory until then.
pub fn Directory.open(edit self, name: Text?, pin: Pin?, terms: Terms) -> Lease fails Problem {
  claim if fails { identical(self, old self) }
  claim if name is some(wanted)
      and (old @names).get(wanted) is some(id)
      and not (old self).has_pin(id, pin) {
    fails :name_taken
  } else if (old @listings).count((_, listing) => listing.has_typist) >= @budget.max_services
      or old @free_memory < memory_per_place {
    fails :busy
  } else {
    succeeds
  }

  // The name means a new service, with this pin, and any that had it is replaced.
  claim if succeeds {
    result.id > old @last_id
      and @listings.get(result.id) is some(listing)
      and listing.pin == pin
      and listing.feed.terms == terms
      and listing.feed.captions.is_empty()
  }

  claim if succeeds and name is some(wanted) {
    @names.get(wanted) == result.id and if (old @names).get(wanted) is some(id) { @is_replaced(id) }
  }

  // No service is changed, or loses its name, but for a START with both its name and its pin.
  claim every id, _ in old @listings {
    @keeps_listing(id, old self)
      or (name is some(wanted) and (old @names).get(wanted) == id and (old self).has_pin(id, pin))
  }

  claim every held, id in old @names {
    @names.get(held) == id or (name == held and (old self).has_pin(id, pin))
  }

  holder = @holder_of(name)
  if holder is some(id) and (pin is none or pin != @listing(id).pin) { fail Problem.name_taken }
  if not @budget.has_place(@typist_count(), @free_memory) { fail Problem.busy }

  @free_memory -= memory_per_place
  @last_id += 1
  if name is some(wanted) { @names[wanted] = @last_id }
  @listings[@last_id] = Listing { feed: Feed(terms), pin }
  if holder is some(id) {
    @listing(id).feed.mark_replaced()
    changes_to(id).wake_all()
  }

  Lease { id: @last_id }
}

// Keeps a caption, and returns whether there's room to go on.
pub fn Directory.add_caption(edit self, id: Int, take caption: Caption) -> Bool {
  claim @changes_only(id, old self)
  claim @listings.get(id) is some(listing) and result == (listing.feed.memory() <= listing.room)

  // Whatever other services keep, a feed goes on up to the size that homes are promised.
  claim if @listings.get(id) is some(listing) and listing.has_typist {
    captions = listing.feed.captions
    result or captions.size > 5000 or captions.sum(kept => kept.text.size) > 200_000
  }

  @change(id, feed => feed.add(caption))
  shortfall = @listing(id).feed.memory() - @listing(id).room
  if shortfall <= 0 { return true }

  more = @budget.room_to_grow(shortfall, @typist_count(), @free_memory) else return false
  @free_memory -= more
  @listing(id).room += more
  true
}

pub fn Directory.set_clock(edit self, id: Int, clock: ServiceClock, running_since: MonotonicTime?) {
  claim @changes_only(id, old self)

  @change(id, feed => feed.set_clock(clock, running_since))
}

pub fn Directory.finish(edit self, id: Int, ending: Ending, now: MonotonicTime) {
  claim @changes_only(id, old self)

  @change(id, feed => feed.finish(ending, now))
}

pub fn Directory.is_replaced(self, id: Int) -> Bool { @listing(id).feed.is_replaced }

fn close_now(id: Int) { Services.close(id, Clock.monotonic()) }

// A cleanup may be run twice.
pub fn Directory.close(edit self, id: Int, now: MonotonicTime) {
  claim @changes_only(id, old self)

  edit listing = @listings.get(id) else return
  share = listing.share()
  listing.has_typist = false
  listing.room = min(listing.room, listing.feed.memory())
  @free_memory += share - listing.share()
  @names.retain((_, holder) => holder != id)
  @finish(id, :cut_off, now)
  @drop_if_deserted(id)
}

// ## For homes

pub fn Directory.join(edit self, name: Str, now: MonotonicTime) -> Seat fails Problem {
  claim @keeps_services_of(old self)

  service_id = @names.get(name) else fail Problem.no_service
  if @listing(service_id).seats.size >= max_homes { fail Problem.busy }

  @last_id += 1
  @listing(service_id).seats.add(@last_id)
  feed = @listing(service_id).feed
  joined_at = feed.status(now).time
  missed_count = feed.count_due_by(joined_at)
  Seat { id: @last_id, service_id, terms: feed.terms, joined_at, missed_count }
}

pub fn Directory.status(self, id: Int, now: MonotonicTime) -> Status {
  @listing(id).feed.status(now)
}

pub fn Directory.revision(self, id: Int) -> Int { @listing(id).feed.revision }

pub fn Directory.caption(self, id: Int, index: Int) -> Caption? {
  @listing(id).feed.captions.get(index)
}

pub fn Directory.leave(edit self, service_id: Int, seat_id: Int) {
  claim @keeps_services_of(old self)

  edit listing = @listings.get(service_id) else return
  listing.seats.swap_remove(seat_id)
  @drop_if_deserted(service_id)
}

// Every name stands, and so does every feed whose typist is still there.
spec fn Directory.keeps_services_of(self, before: Directory) -> Bool {
  identical(@names, before.names) and every id, listing in before.listings {
    if listing.has_typist {
      @listings.get(id) is some(kept) and identical(kept.feed, listing.feed)
    }
  }
}

// Every other service stands, and so does its name.
spec fn Directory.changes_only(self, id: Int, before: Directory) -> Bool {
  (every other, _ in before.listings { other == id or @keeps_listing(other, before) })
    and every name, holder in before.names { holder == id or @names.get(name) == holder }
}

spec fn Directory.keeps_listing(self, id: Int, before: Directory) -> Bool {
  @listings.get(id) is some(kept)
    and before.listings.get(id) is some(listing)
    and identical(kept, listing)
}

spec fn Directory.has_pin(self, id: Int, pin: Pin?) -> Bool {
  @listings.get(id) is some(listing) and listing.pin is some(own) and pin == own
}

fn Directory.typist_count(self) -> Size { @listings.count((_, listing) => listing.has_typist) }

fn Directory.holder_of(self, name: Text?) -> Int? { @names.get(try name) }

fn Directory.listing(self, id: Int) -> edit Listing {
  @listings.get(id) else panic("a service is listed while it has a lease or a seat")
}

fn Directory.change(edit self, id: Int, apply: fn(edit Feed)) {
  apply(edit @listing(id).feed)
  changes_to(id).wake_all()
}

fn Directory.drop_if_deserted(edit self, id: Int) {
  if @listing(id).has_typist or not @listing(id).seats.is_empty() { return }
  @free_memory += @listing(id).share()
  @listings.swap_remove(id)
}
