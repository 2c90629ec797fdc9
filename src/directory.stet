// The services that are going on. It's all that connections share.
import ./protocol { Problem }

pub shared port Services = Directory { open, close }

// A typist's hold on its service's name, which it gives up however its connection ends.
pub unique type Lease { id: Int } cleanup Services.close(id)

pub type Directory {
  last_id: Int = 0,
  names: Map<Text, Int> = Map(),  // the id of each name's service
}

pub fn Directory.new() -> Directory { Directory {} }

pub fn Directory.open(edit self, name: Text?) -> Lease fails Problem {
  if name is some(wanted) and @names.has(wanted) { fail Problem.name_taken }

  @last_id += 1
  if name is some(wanted) { @names[wanted] = @last_id }
  Lease { id: @last_id }
}

pub fn Directory.close(edit self, id: Int) { @names.retain((_, holder) => holder != id) }
