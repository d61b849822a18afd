// Says of each entry how it stands to its service's owners, and to the launch that they're of.
part proofs/findings

import ./facts { Bearer, Item, Number, Pid, Process }
import ./launches {
  are_owners_of, are_related, has_number, has_owner, is_owned_in_launch, is_owned_lock, writers,
}
import ./owners { owners_of }
import ./settlement { SettledItem, Witness }
import ./terms { is_abandoned, is_current, is_grounded, may_name_its_writer }

pub type Finding =
  | owned
  | owned_apart_from(Process)  // Its owners aren't related to the process that leads the service.
  | idle                       // Nobody has it now, but it dates from an owner's lifetime.
  | unused
  | open_but_unowned
  | only_fed  // It's a pipe, and is open only for writing, in processes that don't own it.
  | held_by_other
  | unrecognized
  | unreadable(why: Text)
  | names_owner(Bearer)      // or a relative of an owner
  | names_bystander(Bearer)  // It's old enough to have written the file, but isn't tied to it.
  | names_newer(Bearer)      // The number has been reused.
  | names_unsupplied(Pid)
  | names_nobody(Pid)
  // It names an owner or an owner's relative, but one that isn't related to the leader.
  | names_apart_from(Bearer, leader: Process)

// Returns the processes that stand for the service's launch: the one that a file rightly names, or
// else those that own a lock. Without either, a service may be the work of unrelated processes.
pub fn leaders_of(items: [SettledItem], owners: [Process]) -> List<Process> {
  claim are_leaders_of(result, items, owners)

  for item in items {
    :number(number) = item.seen.contents else continue
    if examine_number(item, number, owners) is :names_owner(bearer) { return [bearer.process] }
  }

  lock =
    items.first_where(item => item.seen.entry.kind is :lock_file | :pid_file and item.is_owned())
  if lock is some(item) { owners_of([item]) } else { [] }
}

// `owners` is those of the whole service.
pub fn examine(
  item: SettledItem,
  owners: [Process],
  leaders: [Process],
  witness: Witness,
) -> Finding {
  spec fits = result is :owned | :idle | :names_owner(_)
  claim if must_fit(item, owners, leaders) { fits }
  claim if fits and not owners.is_empty() { may_fit(item, owners, leaders) and is_current(item) }
  claim if owners.is_empty() and not has_owner(item) {
    (result is :unused | :names_nobody(_) | :names_newer(_)) == is_abandoned(item.seen)
  }

  claim if is_grounded(item) { finds_if_dead(result, item.seen) }

  if leaders.first() is some(leader) and item.is_owned() and not is_led_by(item, leaders) {
    // An owner by the program has nothing open, so it would otherwise be left out of the evidence.
    if witness is :program {
      for writer in possible_writers(item) {
        if item.owners.has(writer.process) { return :names_apart_from(writer, leader) }
      }
    }

    return :owned_apart_from(leader)
  }

  // Once the service has an owner, what matters most about a file is whom it names.
  Item { contents, holders, is_held_by_other, .. } = item.seen
  if contents is :number(number) and not owners.is_empty() {
    finding = examine_number(item, number, owners)
    :names_owner(bearer) = finding else return finding
    if leaders.first() is some(leader) and not leader.is_related_to(bearer.process) {
      return :names_apart_from(bearer, leader)
    }

    // A second launch may have written its number in a file that the first has locked.
    return if is_held_by_other { :held_by_other } else { finding }
  }

  if item.is_owned() { return :owned }
  if not holders.is_empty() and holders.all(holder => holder.grip is :feeding) { return :only_fed }
  if is_held_by_other { return :held_by_other }
  if not holders.is_empty() { return :open_but_unowned }
  match contents {
    :number(number) => examine_number(item, number, owners)
    :unrecognized => :unrecognized
    :unreadable(why) => :unreadable(why)
    :nothing => if is_idle(item.seen, owners) { :idle } else { :unused }
  }
}

fn is_led_by(item: SettledItem, leaders: [Process]) -> Bool {
  item.owners.any(owner => leaders.any(leader => leader.is_related_to(owner)))
}

// A service may open a pipe or take a lock now and then, but a socket can't be bound again.
fn is_idle(item: Item, owners: [Process]) -> Bool {
  item.entry.kind is not :socket and owners.any(owner => owner.may_predate(item.entry.modified))
}

fn examine_number(item: SettledItem, number: Number, owners: [Process]) -> Finding {
  claim if item.seen.contents == :number(number) {
    (result is :names_owner(_)) == names_an_owner(item, owners)
      and if result is :names_owner(bearer) { writers(item).has(bearer) }
  }

  candidates = possible_writers(item)
  owner = candidates.first_where(writer => owners.any(each => each.is_related_to(writer.process)))
  if owner is some(bearer) { return :names_owner(bearer) }
  if number.has_unsupplied_bearer { return :names_unsupplied(number.pid) }
  if candidates.first() is some(bearer) { return :names_bystander(bearer) }
  if number.bearers.first() is some(bearer) { return :names_newer(bearer) }
  :names_nobody(number.pid)
}

// Returns those who go by a file's number, unless it was reused to give it to them.
fn possible_writers(item: SettledItem) -> List<Bearer> {
  claim result == writers(item)

  :number(number) = item.seen.contents else return []

  // Owning the file itself outweighs the times, which are off if the clock has been set since.
  number.bearers.filter(bearer => {
    bearer.may_predate(item.seen.entry.modified) or item.is_owned_by(bearer.process.pid)
  })
}
