// leftovers [--services LIST] [--stale-files] FOLDER PID...
import cli
import io
import unix { Stderr }
import ./contents
import ./facts { Pid }
import ./kernel { Kernel }
import ./report
import ./service_list { ServiceList }
import ./survey
import ./verdicts

// The survey disturbs nothing. These don't see into kernel.c, which test/harmless.py watches.
claim never uses network except [Kernel]
claim never uses programs except [Kernel]
claim never uses unix.ProcessControl except [Kernel]
claim never uses unix.Process.is_alive except [Kernel]
claim never uses files except [files.read, Kernel]

// Groups the sockets, pipes, lock files and process number files in FOLDER by service, and says
// whether each service is live, stale, inconsistent or unknown. Exits with 0 if all are live, with
// 1 if any isn't or a listed one isn't found, and with 2 if the survey couldn't be made.
data Options {
  services: cli.File?,  // a file with a line for each service: NAME PROGRAM PATH...
  stale_files: Bool,    // print the stale files for xargs -0, and the report on standard error
  folder: cli.File,     // the runtime folder, such as /run
  pids: Pids,           // the processes that might be using it
}

// With none, as after a failed pgrep, files would be called stale with nobody having been checked.
type Pids = List<Pid> where it.size > 0

Options is cli.Cli {
  services as "--services LIST", stale_files as "--stale-files", folder as "FOLDER", pids as "PID"
}

fn main() -> u8 {
  // It makes one survey, of the folder, the processes and the list that it was given.
  claim survey.run.calls.size <= 1
  claim survey.run called or cli.read<Options> failed _ or load_list failed _
  claim before survey.run(path, pids, list) {
    any cli.read<Options>(_, _, _, _, _) returned options {
      path == options.folder.path() and pids == options.pids and match options.services {
        some(file) => any load_list(given) returned loaded {
          given.path() == file.path() and identical(loaded, list)
        }
        none => list.lines.is_empty()
      }
    }
  }

  claim if cli.read<Options> returned _ and survey.run never returned _ { result == 2 }
  claim if load_list failed _ { result == 2 and io.with_stdout never called }

  // Printing takes a survey. With --stale-files, its report has to reach standard error first.
  claim before io.with_stdout(_) {
    survey.run returned _ and any cli.read<Options>(_, _, _, _, _) returned options {
      options.stale_files == (Stderr.write returned :done)
    }
  }

  claim Stderr.write.calls.size <= 1
  claim before Stderr.write(written) {
    any survey.run(_, _, _) returned found { written == report.of(found).text }
  }

  // It prints that survey's report or its stale files, and nothing else. Either way, the verdicts
  // choose the exit code.
  claim every survey.run(_, _, _) returned found {
    spec is_all_live = found.not_found.is_empty()
      and every judgment in verdicts.judge_all(found) { judgment.verdict is :live }

    if io.with_stdout failed _ or Stderr.write returned :failed(_) {
      result == 2
    } else {
      result == (if is_all_live { 0 } else { 1 })
        and every cli.read<Options>(_, _, _, _, _) returned options {
          if options.stale_files {
            io.printed() == report.stale_paths(found, options.folder.setting().exact_bytes())
          } else {
            io.printed() == report.of(found).text
          }
        }
    }
  }

  options = cli.read<Options>("leftovers") catch e { return cli.report(e) }
  list = match options.services {
    some(file) => load_list(file) catch e { return io.report(2, "leftovers: {file}: {e}") }
    none => ServiceList.empty()
  }

  found = survey.run(options.folder.path(), options.pids, list) catch e {
    return io.report(2, "leftovers: {e}")
  }

  output = report.of(found)
  if options.stale_files and Stderr.write(output.text) is :failed(e) {
    return io.report(2, "leftovers: output was lost: {e}")
  }

  bytes = if options.stale_files {
    report.stale_paths(found, options.folder.setting().exact_bytes())
  } else {
    output.text.into_bytes()
  }

  io.with_stdout(add => add(bytes)) catch e {
    return io.report(2, "leftovers: output was lost: {e}")
  }

  if output.is_all_live { 0 } else { 1 }
}

fn load_list(file: cli.File) -> ServiceList { ServiceList.parse(contents.read_list(file)) }
