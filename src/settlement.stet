// Who owns each of a service's entries, as owners.stet settles it from the facts.
import ./facts { Item, Pid, Process }

pub data SettledItem { seen: Item, owners: List<Process> }

pub fn SettledItem.is_owned(self) -> Bool { not @owners.is_empty() }

pub fn SettledItem.is_owned_by(self, pid: Pid) -> Bool {
  claim result == any owner in @owners { owner.pid == pid }

  @owners.any(owner => owner.pid == pid)
}

// What the service's numbers are checked against. The program is only asked if nothing has an
// owner.
pub type Witness = open_files | program | program_in_vain

// `items` has one element for each of the service's items, in the same order.
pub data Settlement { items: List<SettledItem>, witness: Witness }
