// How the server's memory is shared out. The directory keeps the account of who has what.
//
// Of each 80 MB of the memory limit:
// - 53.3 MB, or two thirds, can be used.
// - 11.3 MB of that is left for homes, since the listener allows 160 connections.
// - The other 42 MB is the budget for services. A place for one takes 40.8 MB, which is why each
//   needs about 80 MB, and why there's no room for any under about 78 MB.
// - Feeds stop growing at a quarter of the budget. That's 10.5 MB, or about an eighth of the limit.
import runtime
import server/listener

// The listener divides half of the memory limit by this, to choose how many connections it allows.
// It's enough for a home. A typist also needs a place for a service.
pub const memory_per_connection = 256 << 10

const memory_per_home = 72 << 10        // measured, when it has stalled within the largest caption
pub const memory_per_typist = 40 << 20  // measured, with the whole quota typed as one-letter words
const memory_per_caption = 110          // measured, with the list's spare room but not the text

// A home is promised its first 5,000 captions or 200,000 bytes of text. Its captions are pieces of
// the feed's, so the feed needs no more captions than that. But the feed also holds the space at
// each of the home's breaks. There's at most one for each caption, so 205,000 bytes would do, and
// the rest is a margin.
pub const promised_room = memory_for_feed(caption_count: 5000, text_size: 250_000)

pub const memory_per_place = memory_per_typist + promised_room

// The allocator may round each text up by a quarter.
pub fn memory_for_feed(caption_count: Size, text_size: Size) -> Int {
  caption_count * memory_per_caption + text_size + text_size / 4
}

pub data Budget {
  max_services: Int,
  memory: Size,  // for all typists and feeds together
}

pub fn Budget.of_machine(options: listener.Options) -> Budget {
  for_typists = listener.Options { ..options, memory_per_connection: memory_per_typist }
  Budget {
    max_services: for_typists.effective_max_connections(),
    memory: memory_for_services(options),
  }
}

// Any connection may be a home. The runtime speaks of three quarters of its limit, but beside other
// tasks it stops a large one at two thirds, so measure that again on a new toolchain.
fn memory_for_services(options: listener.Options) -> Size {
  limit = runtime.read(:memory_limit) else return Size.largest()
  for_homes = i128(options.effective_max_connections()) * memory_per_home
  Size.of(limit / 3 * 2 - for_homes) else panic("connections take at most half of the memory")
}

// It takes both limits. `max_services` keeps the typists to half of the memory limit, or one for
// each whole 80 MB, so that they leave the feeds some of the budget. It's also the only limit if
// the runtime doesn't report one. But it counts only typists, and is never under one. So it's
// `free_memory` that refuses a START on a tiny server, or when feeds have taken the room.
pub fn Budget.has_place(self, typist_count: Size, free_memory: Size) -> Bool {
  typist_count < @max_services and free_memory >= memory_per_place
}

// Returns how much more room a feed gets, when it has outgrown its own by `shortfall`. It gets none
// if that isn't free, or if feeds would pass a quarter of the budget. The rest of the budget is for
// services to start in.
pub fn Budget.room_to_grow(self, shortfall: Int, typist_count: Size, free_memory: Size) -> Int? {
  if shortfall > free_memory - promised_room { return none }

  more = shortfall + promised_room
  for_feeds = @memory - free_memory - i128(typist_count) * memory_per_typist
  if for_feeds + more > @memory / 4 { none } else { more }
}
