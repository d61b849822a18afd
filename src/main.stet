// leftovers FOLDER PID...
import cli
import io
import unix
import ./facts { Pid }
import ./kernel { Kernel }
import ./report
import ./survey
import ./verdicts

// The survey disturbs nothing. These don't see into kernel.c, which test/harmless.py watches.
claim never uses network except [Kernel]
claim never uses programs except [Kernel]
claim never uses unix.ProcessControl except [Kernel]
claim never uses unix.Process.is_alive except [Kernel]
claim never uses files except [files.read, Kernel]

// Groups the sockets, pipes, lock files and process number files in FOLDER by service, and says
// whether each service is live, stale, inconsistent or unknown. Exits with 0 if all are live, with
// 1 if any isn't, and with 2 if the survey couldn't be made.
data Options {
  folder: cli.File,  // the runtime folder, such as /run
  pids: Pids,        // the processes that might be using it
}

// With none, as after a failed pgrep, files would be called stale with nobody having been checked.
type Pids = List<Pid> where it.size > 0

Options is cli.Cli { folder as "FOLDER", pids as "PID" }

fn main() -> u8 {
  // It makes one survey, of the folder and the processes that it was given.
  claim survey.run.calls.size <= 1
  claim survey.run called or cli.read<Options> failed _
  claim before survey.run(path, pids) {
    any cli.read<Options>(_, _, _, _, _) returned options {
      path == options.folder.path() and pids == options.pids
    }
  }

  claim if cli.read<Options> returned _ and survey.run never returned _ { result == 2 }

  // It prints that survey's report and nothing else, and the verdicts choose the exit code.
  claim every survey.run(_, _) returned found {
    spec is_all_live = every service in found.services {
      verdicts.judge(service, found.blind_spots).verdict is :live
    }

    if io.with_stdout failed _ {
      result == 2
    } else {
      io.printed() == report.of(found).text and result == if is_all_live { 0 } else { 1 }
    }
  }

  options = cli.read<Options>("leftovers") catch e { return cli.report(e) }
  found = survey.run(options.folder.path(), options.pids) catch e {
    return io.report(2, "leftovers: {e}")
  }

  output = report.of(found)
  io.with_stdout(add => add(output.text)) catch e {
    return io.report(2, "leftovers: output was lost: {e}")
  }

  if output.is_all_live { 0 } else { 1 }
}
