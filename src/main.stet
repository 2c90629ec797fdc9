// steady-captions --listen HOST:PORT
//
// Turns a typist's keystrokes into calm captions. README.md describes the protocol.

// A panic would lose the words that its service had yet to caption.
must only panic explicitly

import cli
import net
import tasks
import server/listener
import ./budget { Budget }
import ./captioner { Captioner }
import ./directory { Directory, Services }
import ./draft { Draft }
import ./feed { Feed }
import ./home { Home }
import ./pacer { Pacer }
import ./talk
import ./typist

// A word stops waiting, and a passage reaches the reader, only where a claim accounts for it.
claim never uses Draft.mark_captioned except [
  Captioner.load_passage,
  Captioner.skip_rest_of_line,
  Captioner.skip_word_already_shown,
]

claim never uses Pacer.load except [Captioner.load_passage, Home.load]

// A service is replaced only where its pin is checked.
claim never uses Feed.mark_replaced except [Directory.open]

// No service looks at its words without giving way to the others.
claim never uses Captioner.next_caption except [typist.Service.look]

data Options is cli.Cli {
  listen: net.Address,  // where captioning programs connect
}

// The exit code is 2 for a bad option, and 1 for any other failure.
pub fn main() {
  Options { listen: address } = cli.read<Options>("steady-captions")
  with Services = Directory(Budget.of_machine(talk.options)) {
    has_listened = listener.serve(
      address.host,
      address.port,
      talk.options,
      port => Console.line("listening on {address.line_with_port(port)}"),
      connection => talk.handle_connection(edit connection),
      talk.send_goodbye,
    )
    if not has_listened { tasks.quit(1) }
  }
}
