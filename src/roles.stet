// Tells what a name stands for in a run, from the listing and the earlier copy. It reads no file.
import io
import ./listing { Listing }
import ./manifest { Manifest }
import ./names
import ./parts { Families }

pub type Role =
  | part  // It's named like a part of a rotated log, so it isn't a log itself.
  | no_file
  | hidden(io.Error)  // It may have a file, behind a folder that can't be read.
  | clashing          // The copy has a log where it needs a folder, or the other way around.
  | rotated_log
  | plain_log

pub type Roles {
  listing: read Listing,
  families: read Families,
  earlier: read Manifest,
  copied_folders: Set<Text>,
  pub readonly is_rotated: Bool,
}

pub fn Roles.of(
  listing: Listing,
  families: Families,
  earlier: Manifest,
  is_rotated: Bool,
) -> Roles {
  var copied_folders = Set<Text>()
  for name, _ in earlier.logs { copied_folders.extend(names.folders_above(name)) }
  Roles { listing, families, earlier, copied_folders, is_rotated }
}

// A name has the first role that fits it.
pub fn Roles.role_of(self, name: Str) -> Role {
  claim if result is :rotated_log { @is_rotated }

  if @families.has_part(name) and not @listing.has_folder(name) { return :part }
  if not @has_file(name) {
    return if @listing.failure_at(name) is some(e) { :hidden(e) } else { :no_file }
  }

  if @clashes(name) { return :clashing }
  if @is_rotated { :rotated_log } else { :plain_log }
}

// A rotated log's parts will do, unless a link, pipe or device has taken the log's own name.
fn Roles.has_file(self, name: Str) -> Bool {
  @listing.lengths.has(name) or (@families.by_log.has(name) and not @listing.skipped.has(name))
}

fn Roles.clashes(self, name: Str) -> Bool {
  @copied_folders.has(name) or names.folders_above(name).any(folder => @earlier.logs.has(folder))
}
