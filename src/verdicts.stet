// Judges a service by the facts about it. Each entry gets a finding, each finding points to a
// verdict, and the service gets the most troubling of those.
part proofs/verdicts

import ./facts { Bearer, BlindSpot, Holder, Item, Number, Pid, Process, Service, Survey }
import ./homes { Homes }
import ./launches { are_related, is_owned_in_launch, is_owned_lock, owns, writers }

pub type Verdict = live | stale | inconsistent | unknown

pub type Finding =
  | owned
  | owned_apart_from(Process)  // Its owners aren't related to the process that leads the service.
  | idle                       // Nobody has it now, but it dates from an owner's lifetime.
  | unused
  | open_but_unowned
  | only_fed  // It's a pipe, and is open only for writing, in processes that don't own it.
  | held_by_other
  | unrecognized
  | unreadable(why: Text)
  | names_owner(Bearer)      // or a relative of an owner
  | names_bystander(Bearer)  // It's old enough to have written the file, but isn't tied to it.
  | names_newer(Bearer)      // The number has been reused.
  | names_unsupplied(Pid)
  | names_nobody(Pid)
  // It names an owner or an owner's relative, but one that isn't related to the leader.
  | names_apart_from(Bearer, leader: Process)

pub data Evidence {
  finding: Finding,
  is_hidden: Bool,  // A blind spot could hide a use of the entry.
  points_to: Verdict,
}

// What the service's numbers are checked against. The program is only asked if nothing has an
// owner.
pub type Witness = open_files | program | program_in_vain

// `evidence` has one element for each of the service's items, in the same order.
pub data Judgment {
  verdict: Verdict,
  evidence: List<Evidence>,
  witness: Witness,
  neighbor: Text? = none,  // another service, whose idle files these may be
}

// Returns a judgment for each service, in the same order.
pub fn judge_all(survey: Survey) -> List<Judgment> {
  spec known = Homes.of(survey)
  spec spots = survey.blind_spots

  claim result.size == survey.services.size

  // Each is judged alone, except that one whose idle files may be a neighbor's is unknown.
  claim every at, service in survey.services { is_due(result[at], judge(service, spots)) }
  claim every at, service in survey.services {
    (result[at].neighbor is not none)
      == (judge(service, spots).verdict is :stale
        and homes.is_unlisted_and_idle(service)
        and any other in survey.services {
          known.are_neighbors(service, other) and judge(other, spots).verdict is not :stale
        })
  }

  // No unlisted service with only idle files is stale in a live service's home.
  claim every at, service in survey.services {
    every other_at, other in survey.services {
      if homes.is_unlisted_and_idle(service)
          and known.are_neighbors(service, other)
          and result[other_at].verdict is :live {
        result[at].verdict is not :stale
      }
    }
  }

  // Nothing is stale while a supplied process couldn't be inspected.
  claim if every service in survey.services { not is_blank(service) } {
    every judgment in result {
      judgment.verdict is not :stale or every spot in spots { spot is not :uninspected(_, _) }
    }
  }

  var judgments = survey.services.map(service => judge(service, survey.blind_spots))
  neighbors = homes.find_neighbors(survey, judgments.map(each => each.verdict is :stale))
  for at, edit judgment in judgments {
    judgment.neighbor = neighbors[at]
    if judgment.neighbor is not none { judgment.verdict = :unknown }
  }

  judgments
}

// A survey has no such service, as it would have nothing to report.
pub spec fn is_blank(service: Service) -> Bool {
  service.items.size + service.displaced.size + service.unexamined.size + service.changed.size == 0
}

// `alone` is the service's judgment without regard to the others.
spec fn is_due(judgment: Judgment, alone: Judgment) -> Bool {
  if judgment.neighbor is none {
    judgment == alone
  } else {
    alone.verdict is :stale
      and judgment == Judgment { ..alone, verdict: :unknown, neighbor: judgment.neighbor }
  }
}

// Judges a service alone, by its own facts.
pub fn judge(service: Service, blind_spots: [BlindSpot]) -> Judgment {
  spec settled = settle(service)

  claim result.evidence.size == service.items.size and result.neighbor is none

  // Nothing is stale while a supplied process couldn't be inspected.
  claim if result.verdict is :stale and not service.items.is_empty() {
    every spot in blind_spots { spot is not :uninspected(_, _) }
  }

  // Nor is a pipe that a process may be opening, or a socket that may be bound out of sight.
  claim if result.verdict is :stale { is_in_sight(service.items, blind_spots) }

  // Nothing is stale while it's seen in use, or while part of it is unexamined or changing.
  claim if result.verdict is :stale {
    service.displaced.is_empty()
      and service.unexamined.is_empty()
      and service.changed.is_empty()
      and every item in service.items { item.holders.is_empty() and not item.is_held_by_other }
  }

  // Neither a number alone nor writing to a pipe alone makes anything live.
  claim if result.verdict is :live { shows_an_owner(service) or shows_its_program(service) }

  // A program makes nothing live by a reused number, or while someone else has a file locked.
  claim if result.verdict is :live and not shows_an_owner(service) {
    every item in service.items { is_unchallenged(item) }
  }

  // Nothing is stale while the process or thread that it names may still be running.
  claim if result.verdict is :stale {
    every item in service.items { not may_name_its_writer(item) }
  }

  // A socket, locked file or pipe that was replaced makes it inconsistent, unless it's changing.
  claim if service.changed.is_empty() and has_sure_loss(service) { result.verdict is :inconsistent }

  // A live service has nothing replaced, no dead socket, and no file that names a dead or newer
  // bearer.
  claim if result.verdict is :live {
    service.displaced.is_empty() and every item in settled.items { is_current(item) }
  }

  // Nor has it a part that couldn't be examined.
  claim if result.verdict is :live { service.unexamined.is_empty() }

  // Debris is called stale when every supplied process was inspected. Other blind spots only matter
  // if it has the kind of entry that they hide.
  claim if is_debris(service) and is_in_sight(service.items, blind_spots) {
    result.verdict is :stale
  }

  // Files from two launches aren't live.
  claim if result.verdict is :live { launches.is_one_launch(settled) }
  claim if result.verdict is :live {
    every item in settled.items { not launches.may_be_anothers(item, settled) }
  }

  // A healthy service is live, whatever blind spots there are.
  claim if launches.is_healthy(settled) { result.verdict is :live }

  // The evidence shows which sockets and numbers are dead, whatever the verdict is.
  claim every at, item in service.items { tells_if_dead(result.evidence[at], item, blind_spots) }

  proof settling_keeps_the_dead(service, blind_spots)
  proof settling_keeps_debris(service, blind_spots)
  proof live_needs_an_owner_or_a_program(service)
  judge_settled(settle(service), blind_spots)
}

fn judge_settled(service: Service, blind_spots: [BlindSpot]) -> Judgment {
  claim result.evidence.size == service.items.size and result.neighbor is none
  claim if result.verdict is :stale { is_debris(service) }
  claim if result.verdict is :stale { is_in_sight(service.items, blind_spots) }
  claim if is_debris(service) and is_in_sight(service.items, blind_spots) {
    result.verdict is :stale
  }

  claim if service.changed.is_empty() and has_sure_loss(service) { result.verdict is :inconsistent }

  claim if result.verdict is :live {
    service.displaced.is_empty() and service.unexamined.is_empty()
  }

  claim if result.verdict is :live { is_upheld(service) }
  claim if result.verdict is :live { launches.is_one_launch(service) }
  claim if result.verdict is :live {
    every item in service.items { not launches.may_be_anothers(item, service) }
  }

  claim if launches.is_healthy(service) { result.verdict is :live }
  claim every at, item in service.items { tells_if_dead(result.evidence[at], item, blind_spots) }

  items = service.items
  owners = owners_of(items)
  leaders = leaders_of(items, owners)
  has_owner = items.any(item => item.is_owned())
  evidence = items.map(item => {
    finding = examine(item, owners, leaders)
    is_hidden = blind_spots.any(spot => facts.hides(spot, item.entry.kind))
    Evidence { finding, is_hidden, points_to: weigh(finding, has_owner, is_hidden) }
  })

  prove every at, item in items {
    (evidence[at].points_to is :stale)
      == (not has_owner and is_abandoned(item) and not evidence[at].is_hidden)
  }

  proof healthy_entries_fit(service, owners, leaders)
  proof fitting_entries_are_one_launch(service, owners, leaders)
  Judgment { verdict: conclude(service, evidence), evidence, witness: witness_of(service) }
}

// Returns the entries that a script may remove, for each service in turn.
pub fn stale_items(survey: Survey) -> List<List<Item>> {
  spec spots = survey.blind_spots

  claim result.size == survey.services.size
  claim every at, service in survey.services {
    match judge_all(survey)[at].verdict {
      :stale => result[at] == service.items
      :inconsistent => result[at] == service.items.filter(item => is_dead_for_sure(item, spots))
      :live | :unknown => result[at].is_empty()
    }
  }

  // Whatever the verdict, nobody loses a file that they have, or that may hold their number.
  claim every items in result {
    every item in items {
      item.holders.is_empty() and not item.is_held_by_other and not may_name_its_writer(item)
    }
  }

  // Nor one that they may have out of the survey's sight.
  claim every items in result { is_in_sight(items, spots) }

  judgments = judge_all(survey)
  blind_spots: ProofOnly<List<BlindSpot>> = proof_only(spots)
  List.filled_by(judgments.size, at => match judgments[at].verdict {
    :stale => survey.services[at].items
    :inconsistent => left_behind(survey.services[at].items, judgments[at].evidence, blind_spots)
    :live | :unknown => []
  })
}

// Returns what an earlier launch left in an inconsistent service.
fn left_behind(
  items: [Item],
  evidence: [Evidence],
  blind_spots: ProofOnly<List<BlindSpot>>,
) -> List<Item> {
  proved require evidence.size == items.size
  proved require every at, item in items { tells_if_dead(evidence[at], item, blind_spots) }
  claim result == items.filter(item => is_dead_for_sure(item, blind_spots))

  var left = List<Item>()
  for at, item in items {
    invariant left == items[..at].filter(each => is_dead_for_sure(each, blind_spots))

    if is_left_behind(item, evidence[at]) { left.push(item) }
  }

  left
}

fn is_left_behind(item: Item, evidence: Evidence) -> Bool {
  // A finding doesn't rule out a user. A new launch may have locked a file that has the old number.
  if not item.holders.is_empty() or item.is_held_by_other or evidence.is_hidden { return false }

  // The new launch may yet open a pipe or a blank file, but a socket can't be bound again.
  evidence.finding is :names_nobody(_) | :names_newer(_)
    or (evidence.finding is :unused and item.entry.kind is :socket)
}

pub proof fn staleness_ignores_the_program(
  service: Service,
  blind_spots: [BlindSpot],
  other: Text?,
) {
  claim (judge(service, blind_spots).verdict is :stale)
    == (judge(Service { ..service, program: other }, blind_spots).verdict is :stale)
}

// Two unrelated launches each have an entry to themselves, and between them all of the locks and
// numbers. Then whatever else they share, and in whatever order it's found, the service isn't live.
pub proof fn two_launches_are_never_live(
  service: Service,
  blind_spots: [BlindSpot],
  first: [Process],
  second: [Process],
) {
  spec settled = settle(service)

  require every a in first {
    every b in second { not are_related(a, b) }
  }

  require any item in settled.items { launches.belongs_to(item, first) }
  require any item in settled.items { launches.belongs_to(item, second) }
  require any item in settled.items { launches.is_lock_or_number(item) }
  require every item in settled.items {
    if launches.is_lock_or_number(item) {
      launches.belongs_to(item, first) or launches.belongs_to(item, second)
    }
  }

  claim judge(service, blind_spots).verdict is not :live

  prove not launches.is_one_launch(settled)
}

// A supplied process owns one of the entries outright, or writes to a pipe while a file names one
// of its launch.
spec fn shows_an_owner(service: Service) -> Bool {
  opaque

  any item in service.items {
    any holder in item.holders {
      holder.grip is :bound | :locked | :writing | :pipe_end | :named
        or (holder.grip is :feeding and any file in service.items {
          any writer in writers(file) { are_related(holder.process, writer.process) }
        })
    }
  }
}

spec fn shows_its_program(service: Service) -> Bool {
  opaque

  any item in service.items {
    any process: Process { launches.names_runner(item, process, service) }
  }
}

spec fn has_sure_loss(service: Service) -> Bool {
  any lost in service.displaced { lost.loss is :socket | :locked_file | :replaced_pipe }
}

spec fn is_in_sight(items: [Item], blind_spots: [BlindSpot]) -> Bool {
  every item in items {
    every spot in blind_spots {
      match spot {
        :uninspected(_, _) => false
        :opening_pipe(_) => item.entry.kind is not :pipe
        :untraced_socket(_) | :no_socket_table(_) => item.entry.kind is not :socket
      }
    }
  }
}

spec fn may_name_its_writer(item: Item) -> Bool {
  match item.contents {
    :nothing => false
    :unrecognized | :unreadable(_) => true
    :number(number) => number.has_unsupplied_bearer or any bearer in number.bearers {
      match bearer.thread {
        some(thread) => thread.started <= item.entry.modified + 2s
        none => not (bearer.process.started is some(start) and start > item.entry.modified + 2s)
      }
    }
  }
}

spec fn is_current(item: Item) -> Bool {
  match item.contents {
    :number(number) => any bearer in number.bearers {
      bearer.may_predate(item.entry.modified) or item.is_owned_by(bearer.process.pid)
    }
    else => item.entry.kind is not :socket or item.is_owned()
  }
}

spec fn is_unchallenged(item: Item) -> Bool {
  not item.is_held_by_other
    and if item.contents is :number(number) {
      any bearer in number.bearers {
        launches.was_running(bearer.thread?.started else bearer.process.started, item)
      }
    }
}

spec fn is_debris(service: Service) -> Bool {
  service.displaced.is_empty()
    and service.unexamined.is_empty()
    and service.changed.is_empty()
    and every item in service.items { is_abandoned(item) }
}

spec fn is_abandoned(item: Item) -> Bool {
  item.holders.is_empty() and not item.is_held_by_other and not may_name_its_writer(item)
}

// It's a socket or holds a number, and it's abandoned, with no blind spot that could hide a user.
spec fn is_dead_for_sure(item: Item, blind_spots: [BlindSpot]) -> Bool {
  (item.entry.kind is :socket or item.contents is :number(_))
    and is_abandoned(item)
    and every spot in blind_spots { not facts.hides(spot, item.entry.kind) }
}

// Returns the service with all of its owners, including those that only the other facts make so.
fn settle(service: Service) -> Service {
  spec fed = settle_feeders(service)

  claim result == Service { ..service, items: result.items }
  claim result.items.size == service.items.size

  // The program only matters if no entry has an owner without it.
  claim if any item in fed.items { launches.has_owner(item) } {
    result == fed
  } else {
    result == confirm_numbers(fed)
  }

  settled = settle_feeders(service)
  if settled.items.any(item => item.is_owned()) { settled } else { confirm_numbers(settled) }
}

// Makes a process an owner of each file that rightly names it, if it runs the service's program.
fn confirm_numbers(take service: Service) -> Service {
  claim result == Service { ..old service, items: result.items }
  claim result.items.size == (old service).items.size
  claim every at, item in (old service).items {
    launches.is_confirmed(result.items[at], item, old service)
  }

  program = service.program else return service
  items = service.items.map(item => Item { ..item, holders: item.holders + runners(item, program) })
  Service { ..service, items }
}

fn runners(item: Item, program: Text) -> List<Holder> {
  :number(number) = item.contents else return []
  number.bearers
    .filter(
      bearer => bearer.may_predate(item.entry.modified) and bearer.process.programs.has(program)
    )
    .map(bearer => Holder { process: bearer.process, grip: :named })
}

// `service` has been settled.
fn witness_of(service: Service) -> Witness {
  if service.program is none { return :open_files }
  if not service.items.any(item => item.is_owned()) { return :program_in_vain }
  if service.items.any(item => item.holders.any(holder => holder.grip is :named)) {
    :program
  } else {
    :open_files
  }
}

// A process that feeds a pipe may be the service, writing its output, or a mere client. This makes
// it an owner of the pipe if something else ties its launch to the service.
fn settle_feeders(service: Service) -> Service {
  claim result == Service { ..service, items: result.items }
  claim result.items.size == service.items.size
  claim every at, item in service.items { launches.is_settled(result.items[at], item, service) }
  claim if any item in result.items { launches.has_owner(item) } { shows_an_owner(service) }

  anchors = anchors_of(service)
  items = service.items.map(item => {
    holders = item.holders.map(holder => {
      is_owner = holder.grip is :feeding and anchors.any(each => each.is_related_to(holder.process))
      Holder { ..holder, grip: if is_owner { :pipe_end } else { holder.grip } }
    })

    Item { ..item, holders }
  })

  Service { ..service, items }
}

// Returns each process that owns an entry outright or is rightly named by one, once.
fn anchors_of(service: Service) -> List<Process> {
  claim every process: Process {
    launches.is_tied_to(process, service) == any anchor in result { are_related(anchor, process) }
  }

  named = service.items.flat_map(item => possible_writers(item).map(bearer => bearer.process))
  anchors = Set.of(owners_of(service.items) + named).keys()
  prove every item in service.items {
    (every holder in item.holders { not owns(holder) or anchors.has(holder.process) })
      and every writer in writers(item) { anchors.has(writer.process) }
  }

  anchors
}

// Returns those who go by a file's number, unless it was reused to give it to them.
fn possible_writers(item: Item) -> List<Bearer> {
  claim result == writers(item)

  :number(number) = item.contents else return []

  // Owning the file itself outweighs the times, which are off if the clock has been set since.
  number.bearers.filter(bearer => {
    bearer.may_predate(item.entry.modified) or item.is_owned_by(bearer.process.pid)
  })
}

// Returns each process that owns any of the items, once.
fn owners_of(items: [Item]) -> List<Process> {
  claim result.is_empty() == not items.any(item => item.is_owned())
  claim are_owners_of(result, items)

  var owners = Set<Process>()
  for item in items {
    for holder in item.holders {
      if holder.grip.is_ownership { owners.add(holder.process) }
    }
  }

  owners.keys()
}

// Returns the processes that stand for the service's launch: the one that a file rightly names, or
// else those that own a lock. Without either, a service may be the work of unrelated processes.
fn leaders_of(items: [Item], owners: [Process]) -> List<Process> {
  claim are_leaders_of(result, items, owners)

  for item in items {
    :number(number) = item.contents else continue
    if examine_number(item, number, owners) is :names_owner(bearer) { return [bearer.process] }
  }

  lock = items.first_where(item => item.entry.kind is :lock_file | :pid_file and item.is_owned())
  if lock is some(item) { owners_of([item]) } else { [] }
}

fn examine(item: Item, owners: [Process], leaders: [Process]) -> Finding {
  spec fits = result is :owned | :idle | :names_owner(_)
  claim if must_fit(item, owners, leaders) { fits }
  claim if fits and not owners.is_empty() { may_fit(item, owners, leaders) and is_current(item) }
  claim if owners.is_empty() and not launches.has_owner(item) {
    (result is :unused | :names_nobody(_) | :names_newer(_)) == is_abandoned(item)
  }

  claim finds_if_dead(result, item)

  if leaders.first() is some(leader) and item.is_owned() and not is_led_by(item, leaders) {
    // An owner that has nothing open would otherwise be left out of the evidence.
    for writer in possible_writers(item) {
      is_named_owner = item.holders.has(Holder { process: writer.process, grip: :named })
      if is_named_owner { return :names_apart_from(writer, leader) }
    }

    return :owned_apart_from(leader)
  }

  // Once the service has an owner, what matters most about a file is whom it names.
  if item.contents is :number(number) and not owners.is_empty() {
    finding = examine_number(item, number, owners)
    :names_owner(bearer) = finding else return finding
    if leaders.first() is some(leader) and not leader.is_related_to(bearer.process) {
      return :names_apart_from(bearer, leader)
    }

    // A second launch may have written its number in a file that the first has locked.
    return if item.is_held_by_other { :held_by_other } else { finding }
  }

  if item.is_owned() { return :owned }
  if not item.holders.is_empty() and item.holders.all(holder => holder.grip is :feeding) {
    return :only_fed
  }

  if item.is_held_by_other { return :held_by_other }
  if not item.holders.is_empty() { return :open_but_unowned }
  match item.contents {
    :number(number) => examine_number(item, number, owners)
    :unrecognized => :unrecognized
    :unreadable(why) => :unreadable(why)
    :nothing => if is_idle(item, owners) { :idle } else { :unused }
  }
}

fn is_led_by(item: Item, leaders: [Process]) -> Bool {
  item.holders.any(holder => {
    holder.grip.is_ownership and leaders.any(leader => leader.is_related_to(holder.process))
  })
}

// A service may open a pipe or take a lock now and then, but a socket can't be bound again.
fn is_idle(item: Item, owners: [Process]) -> Bool {
  item.entry.kind is not :socket and owners.any(owner => owner.may_predate(item.entry.modified))
}

fn examine_number(item: Item, number: Number, owners: [Process]) -> Finding {
  claim if item.contents == :number(number) {
    (result is :names_owner(_)) == names_an_owner(item, owners)
      and if result is :names_owner(bearer) { writers(item).has(bearer) }
  }

  candidates = possible_writers(item)
  owner = candidates.first_where(writer => owners.any(each => each.is_related_to(writer.process)))
  if owner is some(bearer) { return :names_owner(bearer) }
  if number.has_unsupplied_bearer { return :names_unsupplied(number.pid) }
  if candidates.first() is some(bearer) { return :names_bystander(bearer) }
  if number.bearers.first() is some(bearer) { return :names_newer(bearer) }
  :names_nobody(number.pid)
}

// `has_owner` is whether a supplied process owns any entry of the service.
table weigh(finding: Finding, has_owner: Bool, is_hidden: Bool) -> Verdict {
  :owned or :idle or :names_owner(_)  | true             | _     => :live
  :names_nobody(_) or :names_newer(_) | true             | _     => :inconsistent
  :owned_apart_from(_)                | true             | false => :inconsistent
  :names_apart_from(_, _)             | true             | false => :inconsistent
  :unused or :names_bystander(_)      | true             | false => :inconsistent
  :unused or :names_nobody(_) or :names_newer(_) | false | false => :stale
  _                                   | _                | _     => :unknown
}

fn conclude(service: Service, evidence: [Evidence]) -> Verdict {
  // What was seen of a service that's starting or stopping may never have been true all at once.
  if not service.changed.is_empty() { return :unknown }
  if service.displaced.any(lost => lost.loss.is_surely_wrong) { return :inconsistent }
  if evidence.any(each => each.points_to is :inconsistent) { return :inconsistent }
  if not service.displaced.is_empty() or not service.unexamined.is_empty() { return :unknown }
  if evidence.any(each => each.points_to is :unknown) { return :unknown }
  if evidence.any(each => each.points_to is :live) { :live } else { :stale }
}
