// Says of each entry how it stands to its service's owners, and to the launch that they're of.
part proofs/findings

import ./facts { Bearer, Holder, Item, Number, Pid, Process, Service }
import ./launches { are_owners_of, are_related, is_owned_in_launch, is_owned_lock, writers }
import ./owners { owners_of, possible_writers }
import ./terms { is_abandoned, is_current, may_name_its_writer }

pub type Finding =
  | owned
  | owned_apart_from(Process)  // Its owners aren't related to the process that leads the service.
  | idle                       // Nobody has it now, but it dates from an owner's lifetime.
  | unused
  | open_but_unowned
  | only_fed  // It's a pipe, and is open only for writing, in processes that don't own it.
  | held_by_other
  | unrecognized
  | unreadable(why: Text)
  | names_owner(Bearer)      // or a relative of an owner
  | names_bystander(Bearer)  // It's old enough to have written the file, but isn't tied to it.
  | names_newer(Bearer)      // The number has been reused.
  | names_unsupplied(Pid)
  | names_nobody(Pid)
  // It names an owner or an owner's relative, but one that isn't related to the leader.
  | names_apart_from(Bearer, leader: Process)

// Returns the processes that stand for the service's launch: the one that a file rightly names, or
// else those that own a lock. Without either, a service may be the work of unrelated processes.
pub fn leaders_of(items: [Item], owners: [Process]) -> List<Process> {
  claim are_leaders_of(result, items, owners)

  for item in items {
    :number(number) = item.contents else continue
    if examine_number(item, number, owners) is :names_owner(bearer) { return [bearer.process] }
  }

  lock = items.first_where(item => item.entry.kind is :lock_file | :pid_file and item.is_owned())
  if lock is some(item) { owners_of([item]) } else { [] }
}

pub fn examine(item: Item, owners: [Process], leaders: [Process]) -> Finding {
  spec fits = result is :owned | :idle | :names_owner(_)
  claim if must_fit(item, owners, leaders) { fits }
  claim if fits and not owners.is_empty() { may_fit(item, owners, leaders) and is_current(item) }
  claim if owners.is_empty() and not launches.has_owner(item) {
    (result is :unused | :names_nobody(_) | :names_newer(_)) == is_abandoned(item)
  }

  claim finds_if_dead(result, item)

  if leaders.first() is some(leader) and item.is_owned() and not is_led_by(item, leaders) {
    // An owner that has nothing open would otherwise be left out of the evidence.
    for writer in possible_writers(item) {
      is_named_owner = item.holders.has(Holder { process: writer.process, grip: :named })
      if is_named_owner { return :names_apart_from(writer, leader) }
    }

    return :owned_apart_from(leader)
  }

  // Once the service has an owner, what matters most about a file is whom it names.
  if item.contents is :number(number) and not owners.is_empty() {
    finding = examine_number(item, number, owners)
    :names_owner(bearer) = finding else return finding
    if leaders.first() is some(leader) and not leader.is_related_to(bearer.process) {
      return :names_apart_from(bearer, leader)
    }

    // A second launch may have written its number in a file that the first has locked.
    return if item.is_held_by_other { :held_by_other } else { finding }
  }

  if item.is_owned() { return :owned }
  if not item.holders.is_empty() and item.holders.all(holder => holder.grip is :feeding) {
    return :only_fed
  }

  if item.is_held_by_other { return :held_by_other }
  if not item.holders.is_empty() { return :open_but_unowned }
  match item.contents {
    :number(number) => examine_number(item, number, owners)
    :unrecognized => :unrecognized
    :unreadable(why) => :unreadable(why)
    :nothing => if is_idle(item, owners) { :idle } else { :unused }
  }
}

fn is_led_by(item: Item, leaders: [Process]) -> Bool {
  item.holders.any(holder => {
    holder.grip.is_ownership and leaders.any(leader => leader.is_related_to(holder.process))
  })
}

// A service may open a pipe or take a lock now and then, but a socket can't be bound again.
fn is_idle(item: Item, owners: [Process]) -> Bool {
  item.entry.kind is not :socket and owners.any(owner => owner.may_predate(item.entry.modified))
}

fn examine_number(item: Item, number: Number, owners: [Process]) -> Finding {
  claim if item.contents == :number(number) {
    (result is :names_owner(_)) == names_an_owner(item, owners)
      and if result is :names_owner(bearer) { writers(item).has(bearer) }
  }

  candidates = possible_writers(item)
  owner = candidates.first_where(writer => owners.any(each => each.is_related_to(writer.process)))
  if owner is some(bearer) { return :names_owner(bearer) }
  if number.has_unsupplied_bearer { return :names_unsupplied(number.pid) }
  if candidates.first() is some(bearer) { return :names_bystander(bearer) }
  if number.bearers.first() is some(bearer) { return :names_newer(bearer) }
  :names_nobody(number.pid)
}
