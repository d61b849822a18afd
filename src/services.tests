import ./entries { Folder }
import ./samples { any_id, entry }

test stem {
  "lab.pid"            => "lab"
  "lab.sock.lock"      => "lab"
  "Lab.PID"            => "Lab"
  "php8.2-fpm.sock"    => "php8.2-fpm"
  ".s.PGSQL.5432.lock" => ".s.PGSQL.5432"
  "röntgen.ctl"        => "röntgen"
  ".lock"              => ".lock"
  "initctl"            => "initctl"
}

fn services_of(paths: [Str], list: Str = "") -> List<Text> {
  grouping = Grouping.of(
    Listing {
      folders: ["", "lab", "lab/worker", "php", "lock", "tmp"].map(path => {
        Folder { path, id: any_id, is_sticky: path == "tmp" }
      }),
      entries: paths.map(
        path => entry(path, if path.ends_with("pid") { :pid_file } else { :socket })
      ),
    },
    ServiceList.parse(list),
  )

  paths.map(path => grouping.service_of(path))
}

test "a folder is one service, together with the files of its name beside it" {
  expect services_of(["lab.sock", "lab/main.pid", "lab/api", "lab/worker/pid"])
    == ["lab", "lab", "lab", "lab/worker"]
}

test "a folder that several services share is split by name" {
  expect services_of(["php/a.pid", "php/a.sock", "php/b.pid"]) == ["php/a", "php/a", "php/b"]
  expect services_of(["lock/a.lock", "tmp/a.sock"]) == ["lock/a", "tmp/a"]
}

test "a folder itself belongs to the service that's in it" {
  expect services_of(["lab/worker"]) == ["lab/worker"]
}

test "the list comes first, and the rest is grouped as it would be without it" {
  expect services_of(["php/a.pid", "php/a.sock", "php/b.pid", "lab.sock"], "web - php/a.pid lab.*")
    == ["web", "php/a", "php/b", "web"]
}
