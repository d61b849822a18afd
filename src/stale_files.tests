import ./entries { Unexamined }
import ./facts { Displaced, Number, Process, Service }
import ./samples { denied, lab, noon, pid_file, stranger, thread_file, unused, with_holder }

const bound_socket = with_holder(unused(:socket), lab, :bound)

fn stale_in(service: Service, blind_spots: [BlindSpot] = []) -> List<Item> {
  choose(Survey { services: [service], blind_spots })[0]
}

fn stale_among(items: [Item], blind_spots: [BlindSpot] = []) -> List<Item> {
  stale_in(Service { name: "lab", items }, blind_spots)
}

fn is_inconsistent(items: [Item], blind_spots: [BlindSpot] = []) -> Bool {
  verdicts.judge(Service { name: "lab", items }, blind_spots).verdict is :inconsistent
}

test "all of a stale service's entries are stale files, and none of a live or unknown one's" {
  debris = [unused(:pipe), unused(:lock_file), pid_file(30, []), unused(:socket)]
  expect stale_among(debris) == debris
  expect stale_among(debris, [:opening_pipe(30)]).is_empty()
  expect stale_among(debris + [pid_file(10, [lab])]).is_empty()
  expect stale_among([bound_socket, unused(:pipe), pid_file(10, [lab])]).is_empty()
}

test "an inconsistent service's stale files are its dead sockets and its dead or reused numbers" {
  left = [unused(:socket), pid_file(30, []), pid_file(10, [lab], noon - 1h), thread_file(noon + 3s)]
  kept = [
    bound_socket,
    unused(:pipe, noon - 1h),
    unused(:lock_file, noon - 1h),
    pid_file(20, [stranger]),
    Item { ..unused(:pid_file), contents: :number(Number { pid: 1, has_unsupplied_bearer: true }) },
    Item { ..unused(:pid_file), contents: each(:unrecognized, :unreadable("why")) },
  ]

  expect stale_among(each(left[..] + kept, kept[..] + left)) == left
}

test "a service that's inconsistent with no owner keeps its pipes and blank files too" {
  left = [unused(:socket), pid_file(30, [])]
  service = Service {
    name: "lab",
    items: left + [unused(:pipe), unused(:lock_file)],
    displaced: [Displaced { path: "lab", loss: :socket, owner: lab }],
    unexamined: each([], [Unexamined { path: "lab/sub", why: "access is denied" }]),
  }

  expect stale_in(service) == left
  expect stale_in(Service { ..service, changed: ["lab"] }).is_empty()
}

test "a file that anyone has isn't stale, whatever number is in it" {
  file = each(pid_file(30, []), pid_file(20, [Process { pid: 20, started: noon + 1h }]))
  held = each(with_holder(file, lab, each(:locked, :writing, :open)), Item {
    ..file,
    is_held_by_other: true,
  })

  expect is_inconsistent([bound_socket, held])
  expect stale_among([bound_socket, held]).is_empty()
}

test "a file isn't stale if a blind spot could hide its user, though its service is inconsistent" {
  (socket, file) = (unused(:socket), pid_file(30, []))
  items = [with_holder(unused(:lock_file), lab, :locked), socket, file]
  expect is_inconsistent(items, [denied])
  expect stale_among(items, [denied]).is_empty()
  expect stale_among(items, [each(:untraced_socket(30), :no_socket_table("why"))]) == [file]
  expect stale_among(items, [:opening_pipe(30)]) == [socket, file]
}
