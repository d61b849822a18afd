// leftovers FOLDER
import cli
import io
import ./entries
import ./services

// Lists the sockets, pipes, lock files and process number files in FOLDER, by service.
data Options { folder: cli.File }

Options is cli.Cli { folder as "FOLDER" }

fn main() -> u8 {
  options = cli.read<Options>("leftovers") catch e { return cli.report(e) }
  listing = entries.list(io.Folder.open_to_read(options.folder.path())) catch e {
    return io.report(2, "leftovers: {e}")
  }

  grouping = services.Grouping.of(listing)
  for entry in listing.entries {
    Console.line("{grouping.service_of(entry.path)}: {entry.path} ({entry.kind.label})")
  }

  0
}
