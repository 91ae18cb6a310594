// Looks names up, and charges for it. The prices decide which plans are refused as too tangled.
import ./effort { Effort }
import ./hosts { Host }
import ./memories { Answer, could_remember, lingers_from }
import ./names { Name }
import ./records { Record }
import ./timelines { end_of_time }
import ./zones { Era, Zone }

// What the caller does with the replies that it finds.
pub type Purpose = follow_aliases | keep_every_answer

// Finding a reply may mean trying each level of the name, so that takes a step for each. That
// includes one answer. A caller that keeps every answer also pays for each further address, since
// it keeps the times for each one separately.
fn price(name: Name, replies: Int, further_addresses: Int = 0) -> Int {
  levels = 1 + name.ancestors().size
  replies * levels + further_addresses
}

pub fn answering(zone: Zone, name: Name, time: Moment, edit effort: Effort) -> Record? {
  effort.spend(price(name, 1))
  zone.answering(name, time)
}

pub fn eras(zone: Zone, name: Name, start: Moment, edit effort: Effort) -> List<Era> {
  found = zone.eras(name, start)
  effort.spend(price(name, found.size))
  found
}

// A name that's in no stored domain has none.
pub fn public_eras(host: Host, name: Name, start: Moment, edit effort: Effort) -> List<Era> {
  found = host.public_eras(name, start) else []
  effort.spend(price(name, found.size))
  found
}

// The eras of one name that visitors may still remember, from its stored domain and from any
// deleted ones.
pub data History { eras: List<Era>, is_stored: Bool }

// Returns none, at no charge, if no stored or deleted domain has an era for `name`. `own` answers
// for the name in place of the host's stored zone.
pub fn history(
  name: Name,
  own: read Zone?,
  host: Host,
  start: Moment,
  purpose: Purpose,
  edit effort: Effort,
) -> History? {
  spec answering_zone = own else host.zone_for(name)
  spec is_sound = host.is_sound() and if own is some(zone) { zone.is_sound() }
  claim if succeeds and is_sound {
    (result?.is_stored else false) == (answering_zone is not none)
  }

  claim every answer: Answer {
    every time: Moment {
      if succeeds and is_sound and start <= time < end_of_time {
        (result is some(found) and lingers_from(found.eras, answer, time))
          == ((answering_zone is some(zone)
              and could_remember(zone, name, answer, time, end_of_time))
            or any deleted: Name {
              name.is_within(deleted) and host.has_left(deleted, name, answer, time)
            })
      }
    }
  }

  stored: List<Era>? = match own {
    some(zone) => zone.eras(name, start)
    none => host.public_eras(name, start)
  }

  prove every answer: Answer {
    every time: Moment {
      if is_sound and start <= time < end_of_time and answering_zone is some(zone) {
        lingers_from(stored else [], answer, time)
          == could_remember(zone, name, answer, time, end_of_time)
      }
    }
  } by {
    if answering_zone is some(zone) {
      memories.eras_tell_what_is_remembered(zone, name, stored else [], start, end_of_time)
    }
  }

  all = memories.merged(host.former_eras(name, start), stored else [])
  if stored is none and all.is_empty() { return none }

  effort.spend(price(name, all.size, match purpose {
    :follow_aliases => 0
    :keep_every_answer => all.sum(era => (era.record?.size() else 1) - 1)
  }))

  // The eras begin with the oldest reply that may be remembered, but later ones with shorter
  // lifetimes may have run out. Following those could reveal a name, or need its domain's clock.
  History { eras: memories.unforgotten(all, start), is_stored: stored is not none }
}
