// Checks that what's kept for others on the built server costs a service none of its words.
import net
import tasks
import ./harness { Server, check, count_bytes, count_captions, count_word, read_all }
import ./loads

fn main() {
  check_places(Server.start(memory: "48M"), count: 0)
  check_places(Server.start(memory: "80M"), count: 1)
  check_ended_services(Server.start(memory: "256M"))

  // With 80 or 160 MB, the places for services take the largest share that they can.
  sizes: List<(Setting, Int)> = [("48M", 48), ("80M", 80), ("160M", 160)]
  for (memory, megabytes) in sizes {
    for hoard in Hoard.all { check_hoard(Server.start(memory), hoard, megabytes) }
  }
}

fn check_places(server: Server, count: Size) {
  var typists = List.filled_by(count, _ => server.begin("START"))
  check(try_to_start(server, "x") is none, "a START beside {count} services")
  for typist in typists {
    typist.add("TYPE 0 Amen.\nEND\n".bytes)
    check(read_all(typist) == ["CAPTION 1 1500 typed Amen.", "DONE"], "a service that goes on")
  }

  typists.clear()
  server.stop(after: "a START was refused")
}

// Each time, two keys bring 4,000 bytes that take up no room on the screen.
fn bulky_captions(count: Int) -> Text {
  "HYMN\nLINE a {"\u{200d}".repeat(1333)}\n{"TYPE 0 a\nENTER 0\n".repeat(count)}"
}

fn check_ended_services(server: Server) {
  (neighbor, neighbor_home) = (server.begin("START name=small"), server.begin("WATCH small"))
  var slow_homes = List<net.Conn>(), count = 12_000
  for round in 0..25 {
    stranger = server.begin("START name=x")
    slow_homes.push(server.begin("WATCH x speed=1"))
    stranger.add(bulky_captions(count).bytes)
    Net.shutdown(stranger)
    _ = count_bytes(stranger)
    count = count * 3 / 4
    neighbor.add("TYPE {round * 10_000} Hymn {round}. \n".bytes)
  }

  typist = server.begin("START")
  typist.add("TYPE 0 {"word ".repeat(200)}\n".repeat(499).bytes)
  Net.shutdown(typist)
  lines = read_all(typist)
  check(count_word(lines, "word") == 99_800 and lines.last() == "DONE", "a typist")

  neighbor.add("END\n".bytes)
  at_home = read_all(neighbor_home)
  check(count_captions(at_home) == 25 and at_home.last() == "DONE", "a small service's home")

  slow_homes.clear()
  server.stop(after: "ended services")
}

// The ways that a stranger can make the server keep something.
table Hoard      | homes: Int {
  many_captions  | 1
  bulky_captions | 1
  small_services | 1
  stalled_homes  | 100
}

fn Hoard.commands(self) -> Text {
  match self {
    :many_captions => "TYPE 0 {". ".repeat(2000)}\n".repeat(17)
    :bulky_captions | :stalled_homes => bulky_captions(1000)
    :small_services => bulky_captions(49) + "TYPE 0 {". ".repeat(1600)}\n".repeat(3)
  }
}

// The stranger goes on until it's refused, or has all but the connections that the checks need.
fn check_hoard(server: Server, hoard: Hoard, megabytes: Int) {
  max_homes = megabytes * 2 - 10
  var homes = List<net.Conn>()
  check(check_every_place(server) > 0 or megabytes < 80, "room on an empty server")
  while homes.size < max_homes and try_to_start(server, "x") is some(stranger) {
    for _ in 0..min(hoard.homes, max_homes - homes.size) {
      home = server.begin("WATCH x speed=1")
      if hoard is :stalled_homes { Net.shutdown(home) }
      homes.push(home)
    }

    stranger.add(hoard.commands().bytes)
    Net.shutdown(stranger)
    _ = count_bytes(stranger)
    if homes.size % 10 == 2 { _ = check_every_place(server) }
  }

  _ = check_every_place(server)
  homes.clear()
  server.stop(after: "{hoard}")
}

// Returns none if the server is busy.
fn try_to_start(server: Server, name: Str) -> net.Conn? {
  typist = server.connect()
  typist.add("START name={name}\n".bytes)
  reply = typist.next() else panic("wrong: no answer to START")
  if reply == "ERR busy\n".bytes { return none }
  check(reply.starts_with("READY "), "the answer to START")
  typist
}

// As many typists as get READY send the largest backlog at once. Returns how many that was.
fn check_every_place(server: Server) -> Int {
  var services = List<(net.Conn, net.Conn)>()
  loop {
    typist = try_to_start(server, "{services.size}") else break
    services.push((typist, server.begin("WATCH {services.size}")))
  }

  tasks.each_index(services.size, index => {
    (typist, home) = services[index]
    typist.add(loads.most_words().bytes)
    Net.shutdown(typist)
    lines = read_all(typist)
    check(count_word(lines, "a") == loads.max_words and lines.last() == "DONE", "a backlog")

    Net.shutdown(home)
    check(count_captions(read_all(home)) >= 5000, "the captions that a home is promised")
  })

  services.size
}
