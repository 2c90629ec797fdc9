// All connections share one core, so they take turns.
import tasks

// A long backlog or a costly book mustn't hold up other services.
pub fn give_way() { _ = tasks.yield_now() }

// With `give_way`, a hundred busy homes would each take a millisecond before the typist's turn.
pub fn let_others_run() { _ = tasks.sleep(0s) }
