import ./entries { Unexamined }
import ./facts { Holder, Number }
import ./samples { entry }

const noon = Moment.from_seconds(1_800_014_400)
const lab = Process { pid: 10, name: "labd", started: noon }

test printable {
  "röntgen 2.pid" => "röntgen 2.pid"
  "a\nlab: stale" => `a\nlab: stale`
  "a\\n\u{1b}[2J" => `a\\n\x1b[2J`
  "\u{202e}"      => `\xe2\x80\xae`
}

expect printable(system.decode_file_name([0xff])) == `\xff`

test "an empty folder has nothing wrong with it" {
  expect of(Survey { services: [] }) == Report {
    text: "0 services: 0 live, 0 stale, 0 inconsistent, 0 unknown\n",
    is_all_live: true,
  }
}

expect totals([:stale, :live, :unknown, :stale, :unknown, :stale])
  == "6 services: 1 live, 3 stale, 0 inconsistent, 2 unknown\n"

test "each service is shown with its evidence, and then what the survey couldn't see" {
  socket = Item {
    entry: entry("lab.sock", :socket),
    holders: [Holder { process: lab, grip: :bound }],
  }

  reused = Item {
    entry: entry("old.pid", :pid_file, noon - 1h),
    contents: :number(Number { pid: 10, bearers: [Bearer { process: lab }] }),
  }

  report = of(Survey {
    services: [
      Service {
        name: "gone",
        displaced: [Displaced { path: "gone.sock", loss: :socket, owner: lab }],
      },
      Service { name: "lab", items: [socket] },
      Service { name: "old", items: [reused] },
      Service {
        name: "pager",
        items: [Item { entry: entry("pager/in", :pipe, noon - 1h) }],
        unexamined: [Unexamined { path: "pager/a", why: "access is denied" }],
        changed: ["pager/pid"],
      },
    ],
    blind_spots: [:opening_pipe(30)],
    not_running: [7, 8],
    other_disks: ["media"],
  })

  expect not report.is_all_live
  expect report.text == """
    gone: inconsistent
      gone.sock: replaced or removed under process 10 (labd), which still has the old socket

    lab: live
      lab.sock: socket; bound by process 10 (labd)

    old: stale
      old.pid: process number file; written 2027-01-15T11:00:00Z; its number was reused by process 10 (labd), started 2027-01-15T12:00:00Z

    pager: unknown
      pager/a: couldn't be examined: access is denied
      pager/in: pipe; dates from 2027-01-15T11:00:00Z; not seen in use; a blind spot below might hide its user
      pager/pid: changed during the survey

    Blind spot: process 30 is waiting to open a pipe, and the kernel doesn't say which
    Not entered, as it's another file system: media
    Supplied but not running: 7, 8
    4 services: 1 live, 1 stale, 1 inconsistent, 1 unknown

    """
}

test "listed services that weren't found are named just above the totals, and aren't counted" {
  expect of(Survey { services: [], not_running: [7], not_found: ["pacs", "x\u{1b}"] }) == Report {
    text: """
      Supplied but not running: 7
      Listed but not found: pacs, x\\x1b
      0 services: 0 live, 0 stale, 0 inconsistent, 0 unknown

      """,
    is_all_live: false,
  }
}

fn debris(name: Str, paths: [Str]) -> Service {
  Service { name, items: paths.map(path => Item { entry: entry(path, :socket) }) }
}

test "stale files are in the report's order, which isn't that of the listing or of all the paths" {
  services = [debris("lab", ["lab0", "lab/b", "lab.a"]), debris("lab-2", ["lab-2"])]
  expect stale_paths(Survey { services }, each("run", "run/"))
    == "run/lab.a\0run/lab/b\0run/lab0\0run/lab-2\0".bytes
}

test "a stale file's path has the very bytes of its folder and its name" {
  survey = Survey { services: [debris("lab", [system.decode_file_name(['\n', '\\', 0xff])])] }
  expect stale_paths(survey, "/") == ['/', '\n', '\\', 0xff, 0]
  expect stale_paths(survey, [0xfe, '/', '/']) == [0xfe, '/', '/', '\n', '\\', 0xff, 0]
}

expect stale_paths(Survey { services: [] }, "run").is_empty()
