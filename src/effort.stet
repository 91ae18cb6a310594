// A limit on the work of one rehearsal, or of one retiming. Aliases that change at overlapping
// times can combine in exponentially many ways, and it's better to refuse such a plan than to check
// only part of it. lookups.stet has the price of looking a name up.
import ./zones { Zone }

pub const max_steps = 2_000_000

pub data TooTangled {}

// `room` is the bytes that are left for the reply, or none if the work isn't to be sent.
pub type Effort { steps_left: Int = max_steps, room: Int? }

pub fn Effort.new(room: Int? = none) -> Effort { Effort { room } }

pub fn Effort.check_room(self, bytes: Int) {
  if @room is some(left) and bytes > left { fail TooTangled {} }
}

pub fn Effort.use_room(edit self, bytes: Int) {
  @check_room(bytes)
  @room = @room.map(left => left - bytes)
}

pub fn Effort.spend(edit self, steps: Int) {
  if steps > @steps_left { fail TooTangled {} }
  @steps_left -= steps
}

pub fn Effort.spent(self) -> Int { max_steps - @steps_left }

// A copy takes a step for every 25 bytes, which is less than it takes to rehearse the same records.
pub fn steps_to_copy(zone: Zone) -> Int { zone.rough_bytes() / 25 }

pub fn Effort.keep(edit self, zone: Zone) { @spend(steps_to_copy(zone)) }
