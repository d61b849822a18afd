import ./entries { Folder, Kind, Unexamined }
import ./facts { BlindSpot, Displaced }
import ./samples { any_id, entry }
import ./verdicts

test home_of_file {
  "lab/locks/db.lock" => "lab"
  "lab.sock/api"      => "lab.sock"
  "lab.sock.lock"     => "lab"
  "php8.2.pid"        => "php8.2"
}

fn idle(path: Str, kind: Kind = :lock_file) -> Service {
  Service { name: path, items: [Item { entry: entry(path, kind) }] }
}

fn neighbors(all: [Service], blind_spots: [BlindSpot] = []) -> List<Text?> {
  folders = [Folder { path: "lab.sock", id: any_id, is_sticky: false }]
  verdicts.judge_all(Survey { services: all, blind_spots, folders }).map(each => each.neighbor)
}

test "a path that was replaced, changed or unexamined puts its service in that home" {
  other = each(
    Service {
      name: "other",
      displaced: [Displaced { path: "lab.sock", loss: :socket, owner: none }],
    },
    Service { name: "other", changed: ["lab.pid"] },
    Service { name: "other", unexamined: [Unexamined { path: "lab/a", why: "access is denied" }] },
  )

  expect neighbors([idle("lab/b/c.lock"), idle("pacs.lock"), other]) == ["other", none, none]
}

test "a folder that couldn't be examined is its own home, whatever its name ends in" {
  other = Service { name: "other", unexamined: [Unexamined { path: "lab.sock", why: "denied" }] }
  expect neighbors([idle("lab.lock"), idle("lab.sock/a/b.lock"), other]) == [none, "other", none]
}

test "idle services only keep each other from being stale if a blind spot hides one" {
  all = [idle("lab/a.lock"), idle("lab/b.fifo", :pipe)]
  expect neighbors(all) == [none, none]
  expect neighbors(all, [:opening_pipe(10)]) == ["lab/b.fifo", none]
}
