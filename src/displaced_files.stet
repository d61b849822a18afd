// Finds the locked files and pipes that a process still has, though they were removed from the
// surveyed folder. removed_files.stet has found the names that they had.
import ./entries { Kind, Listing }
import ./facts { Displaced, Grip, Loss }
import ./kernel_tables { Translator }
import ./places { Places }
import ./processes { Hold, Inspection }
import ./removed_files { RemovedFile }

// `top` is the surveyed folder's full name.
pub fn find(
  inspections: [Inspection],
  listing: Listing,
  top: Str,
  translator: Translator,
) -> List<Displaced> {
  spec known = Search.of(listing, top)

  // A lock that was traced to the folder is reported, unless its process has locked the new file
  // too, or that can't be seen.
  claim every inspection in inspections {
    every lock in inspection.removed_files {
      if lock.kind is not :pipe
          and translator.is_on_disk(lock.file)
          and known.path_of(lock) is some(path) {
        result.has(Displaced { path, loss: :locked_file, owner: inspection.process })
          or known.is_out_of_sight(path)
          or any entry in listing.entries {
            entry.path == path and inspection.holds.has(Hold { file: entry.id, grip: :locked })
          }
      }
    }
  }

  // So is a pipe, unless its process reads the new one too. It was replaced if the path is taken.
  claim every inspection in inspections {
    every pipe in inspection.removed_files {
      if pipe.kind is :pipe
          and translator.is_on_disk(pipe.file)
          and known.places.former_path(pipe.former) is some(path) {
        result.has(Displaced {
          path,
          loss: if is_taken(path, listing) { :replaced_pipe } else { :removed_pipe },
          owner: inspection.process,
        })
          or known.is_out_of_sight(path)
          or any entry in listing.entries {
            entry.path == path
              and inspection.holds.has(Hold { file: entry.id, grip: :reading_pipe })
          }
      }
    }
  }

  search = Search.of(listing, top)
  inspections.flat_map(inspection => search.lost_by(inspection, translator))
}

spec fn is_taken(path: Text, listing: Listing) -> Bool {
  (any entry in listing.entries { entry.path == path })
    or (any folder in listing.folders { folder.path == path })
    or listing.other_disks.has(path)
    or listing.passed_over.has(path)
}

type Search {
  places: Places,
  others: Set<Text>,  // the paths of whatever isn't an entry
  lock_paths: Set<Text>,
}

fn Search.of(listing: Listing, top: Str) -> Search {
  claim every path, file in result.places.files {
    any entry in listing.entries { entry.path == path and entry.id == file }
  }

  claim every path: Text {
    (result.places.files.has(path) or result.others.has(path)) == is_taken(path, listing)
  }

  Search {
    places: Places.of(listing, top),
    others: Set.of(
      listing.folders.map(folder => folder.path) + listing.other_disks + listing.passed_over
    ),
    lock_paths: listing.lock_paths,
  }
}

// Returns each path once, however many of its files the process has had.
fn Search.lost_by(self, inspection: Inspection, translator: Translator) -> List<Displaced> {
  claim every removed in inspection.removed_files {
    if translator.is_on_disk(removed.file) and @path_of(removed) is some(path) {
      @has_successor(inspection, path, removed.kind)
        or @is_out_of_sight(path)
        or result.has(Displaced {
          path,
          loss: @loss_at(path, removed.kind),
          owner: inspection.process,
        })
    }
  }

  lost = inspection.removed_files.filter_map(removed => {
    if translator.is_on_disk(removed.file) { @displacement_of(removed, inspection) } else { none }
  })

  Set.of(lost).keys()
}

fn Search.displacement_of(self, removed: RemovedFile, inspection: Inspection) -> Displaced? {
  path = try @path_of(removed)
  if @has_successor(inspection, path, removed.kind) or @is_out_of_sight(path) { return none }
  Displaced { path, loss: @loss_at(path, removed.kind), owner: inspection.process }
}

// Returns the path that a removed file had, if it was in the surveyed folder and counts there.
fn Search.path_of(self, removed: RemovedFile) -> Text? {
  path = try @places.former_path(removed.former)
  counts = removed.kind is :pipe or entries.kind_of_path(path, @lock_paths) is not none
  if counts { path } else { none }
}

// A process that has locked the new file too, or reads the new pipe too, has replaced its own.
fn Search.has_successor(self, inspection: Inspection, path: Str, kind: Kind) -> Bool {
  grip: Grip = if kind is :pipe { :reading_pipe } else { :locked }
  @places.files.get(path) is some(file) and inspection.holds.has(Hold { file, grip })
}

// The path may come from the kernel's name alone, with none of its folders having been entered. So
// any unexamined folder on its way could hide a successor.
fn Search.is_out_of_sight(self, path: Str) -> Bool { @places.steps_to_unexamined(path) is not none }

fn Search.loss_at(self, path: Str, kind: Kind) -> Loss {
  if kind is not :pipe { return :locked_file }
  if @places.files.has(path) or @others.has(path) { :replaced_pipe } else { :removed_pipe }
}
