// Why tracing the sockets and matching the entries lose no user.
part of users

proof fn extending_loses_no_user(
  item: Item,
  seen: [Inspection],
  later: [Inspection],
  taken: Set<FileId>,
) {
  require later.size == seen.size, every at, each in later { each.extends(seen[at]) }
  require matching.lists_holders(item, later, taken)
  require if item.contents is :number(number) { matching.lists_bearers(number, later) }
  claim lists_users(item, seen)

  prove every at, each in seen {
    every hold in each.holds {
      hold.file != item.entry.id or any holder in item.holders { holder.process == each.process }
    }
  } by {
    spec grip: Grip = if hold.grip is :writing and taken.has(hold.file) { :open } else { hold.grip }
    prove later[at].holds.has(hold)
    prove hold.file != item.entry.id or item.holders.has(Holder { process: each.process, grip })
  }
}

proof fn own_numbers_have_bearers(item: Item, inspections: [Inspection]) {
  claim if item.contents is :number(number)
      and matching.lists_bearers(number, inspections)
      and number.bearers.is_empty() {
    every each in inspections {
      each.process.pid != number.pid
        and every (thread, _) in each.named_threads { thread.id != number.pid }
    }
  }
}
