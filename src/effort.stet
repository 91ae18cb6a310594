// A limit on one rehearsal's work. Aliases that change at overlapping times can combine in
// exponentially many ways, and it's better to refuse such a plan than to check only part of it.

const max_steps = 2_000_000

pub data TooTangled {}

pub type Effort { steps_left: Int = max_steps }

pub fn Effort.new() -> Effort { Effort {} }

pub fn Effort.spend(edit self, steps: Int) {
  if steps > @steps_left { fail TooTangled {} }
  @steps_left -= steps
}
