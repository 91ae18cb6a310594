// How many bytes each part of a rehearsal adds to its reply. Each count is a little under the
// truth, so a plan can be refused before its reply is built, and never for one that would have been
// small.
import ./addresses { Address }
import ./journeys { Journey }
import ./memories { Memory }
import ./names { Name }
import ./problems { Problem }
import ./timelines { Span }

pub const max_reply = 20_000_000

// This is over the 10 MB that's always sent, and leaves room for what isn't counted.
pub const max_counted = 12_000_000

// The fields that every destination and problem has: `kind`, `via` and `from`.
const least_entry = 60

pub fn of_journey(journey: Journey) -> Int {
  address = if journey.end is :address(found) { some(found) } else { none }
  of_entry(address, journey.via, journey.span)
}

pub fn of_problem(problem: Problem) -> Int {
  of_entry(problem.address, problem.via, problem.span)
    + `"verdict":"safe","message":"","name":"",`.size
    + problem.kind.message.size
    + problem.name.size()
}

fn of_entry(address: Address?, via: [Name], span: Span) -> Int {
  var size = least_entry + via.sum(name => `"",`.size + name.size())
  if address is some(shown) { size += `"address":"",`.size + shown.text().size }
  if span.end() is not none { size += `"until":"2000-01-01T00:00:00.000Z",`.size }
  size
}

// For a name in the plan's domain, each span of an address or an alias is at least one destination.
pub fn of_memory(memory: Memory) -> Int {
  var size = 0
  for answer, spans in memory.spans {
    match answer {
      :address(_) => size += spans.size * least_entry
      :alias(target) => size += spans.size * (least_entry + target.size())
      :no_record | :outside => {}
    }
  }

  size
}
