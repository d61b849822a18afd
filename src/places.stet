// Works out which path in the surveyed folder a name stands for, and what the listing saw there.
import ./entries { FileId, Listing }
import ./kernel_names { FormerName }
import ./lookups { Place }

pub type Places {
  top: Text,
  folders: Map<FileId, Text>,
  pub readonly files: Map<Text, FileId>,  // the entries
  unexamined: Set<Text>,
}

// `top` is the surveyed folder's full name.
pub fn Places.of(listing: Listing, top: Str) -> Places {
  claim every path, file in result.files {
    any entry in listing.entries { entry.path == path and entry.id == file }
  }

  claim every entry in listing.entries { result.files.has(entry.path) }

  Places {
    top,
    folders: Map.of(listing.folders, folder => (folder.id, folder.path)),
    files: Map.of(listing.entries, entry => (entry.path, entry.id)),
    unexamined: Set.of(listing.unexamined.map(part => part.path)),
  }
}

// Returns a place's path, if it's in the surveyed folder. Folders are compared by identity.
pub fn Places.path_of(self, place: Place) -> Text? {
  entries.join(try @folders.get(try lookups.id_of(place.folder)), place.rest.join("/"))
}

// Folders are compared by identity where they can be, since another mount gives the same folder
// another name.
pub fn Places.former_path(self, former: FormerName) -> Text? {
  match former.trail {
    some(trail) => entries.join(try @folders.get(trail.folder), trail.rest)
    none => Text(try former.name.strip_prefix("{@top.trim_suffix("/")}/"))
  }
}

// Returns how far above the path the nearest part is that couldn't be examined. That's 0 for the
// path itself, and 1 for its folder.
pub fn Places.steps_to_unexamined(self, path: Str) -> Int? {
  var rest = path, steps = 0
  while not @unexamined.has(rest) {
    (folder, some(_)) = rest.cut_last('/') else return none
    rest = folder
    steps += 1
  }

  steps
}
