// The terms in which the claims speak of use and of debris. Only claims use this, and it calls none
// of the code that they're about. launches.stet has the terms for owners and launches.
import ./facts { BlindSpot, Item, Process, Service }
import ./launches { has_owner, is_timely, names_a_relative }
import ./settlement { SettledItem }

// A supplied process owns one of the entries outright, or writes to a pipe while a file names one
// of its launch.
pub spec fn shows_an_owner(service: Service) -> Bool {
  opaque

  any item in service.items {
    any holder in item.holders {
      holder.grip is :bound | :locked | :writing | :reading_pipe
        or (holder.grip is :feeding
          and any file in service.items { names_a_relative(file, holder.process) })
    }
  }
}

pub spec fn shows_its_program(service: Service) -> Bool {
  opaque

  any item in service.items {
    any process: Process { launches.names_runner(item, process, service) }
  }
}

pub spec fn has_sure_loss(service: Service) -> Bool {
  any lost in service.displaced { lost.loss is :socket | :locked_file | :replaced_pipe }
}

pub spec fn is_in_sight(items: [Item], blind_spots: [BlindSpot]) -> Bool {
  every item in items {
    every spot in blind_spots {
      match spot {
        :uninspected(_, _) => false
        :opening_pipe(_) => item.entry.kind is not :pipe
        :untraced_socket(_) | :no_socket_table(_) => item.entry.kind is not :socket
      }
    }
  }
}

pub spec fn may_name_its_writer(item: Item) -> Bool {
  match item.contents {
    :nothing => false
    :unrecognized | :unreadable(_) => true
    :number(number) => number.has_unsupplied_bearer or any bearer in number.bearers {
      match bearer.thread {
        some(thread) => thread.started <= item.entry.modified + 2s
        none => not (bearer.process.started is some(start) and start > item.entry.modified + 2s)
      }
    }
  }
}

pub spec fn is_current(item: SettledItem) -> Bool {
  match item.seen.contents {
    :number(number) => any bearer in number.bearers {
      bearer.may_predate(item.seen.entry.modified) or item.is_owned_by(bearer.process.pid)
    }
    else => item.seen.entry.kind is not :socket or has_owner(item)
  }
}

pub spec fn is_unchallenged(item: Item) -> Bool {
  not item.is_held_by_other
    and if item.contents is :number(number) {
      any bearer in number.bearers { is_timely(bearer, item) }
    }
}

// Nothing of it was replaced, couldn't be examined or has changed.
pub spec fn is_intact(service: Service) -> Bool {
  service.displaced.is_empty() and service.unexamined.is_empty() and service.changed.is_empty()
}

pub spec fn is_debris(service: Service) -> Bool {
  is_intact(service) and every item in service.items { is_abandoned(item) }
}

pub spec fn is_abandoned(item: Item) -> Bool {
  item.holders.is_empty() and not item.is_held_by_other and not may_name_its_writer(item)
}

// It's a socket or holds a number, and it's abandoned, with no blind spot that could hide a user.
pub spec fn is_dead_for_sure(item: Item, blind_spots: [BlindSpot]) -> Bool {
  (item.entry.kind is :socket or item.contents is :number(_))
    and is_abandoned(item)
    and every spot in blind_spots { not facts.hides(spot, item.entry.kind) }
}

// It has no owner without a fact to show for it.
pub spec fn is_grounded(item: SettledItem) -> Bool {
  not (has_owner(item) and is_abandoned(item.seen))
}

// A survey has no such service, as it would have nothing to report.
pub spec fn is_blank(service: Service) -> Bool {
  service.items.size + service.displaced.size + service.unexamined.size + service.changed.size == 0
}
