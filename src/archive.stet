// The folder that holds a copy. It has two sides, each with a tree of logs and a manifest, and the
// link `current` leads to one of them. A run extends the other side, syncs it and then switches the
// link, so that what's on show is a whole cut at every instant.
import file_details
import io
import ./manifest { Manifest }
import ./prefix { Check }
import ./spare { Trees }
import ./survey { Survey }
import ./whole_copy

table Side | folder: Str {
  first    | ".logcut-a"
  second   | ".logcut-b"
}

const current_link = "current"
const next_link = ".logcut-next"

pub table Refusal  | text: Str {
  not_a_copy       | "isn't a copy that logcut made"
  damaged_manifest | "has a damaged manifest"
}

// `side` is the one on show, and is none before the first cut. The caller holds the folder's lock.
pub type Archive { top: io.Folder, side: Side?, pub readonly manifest: Manifest }

pub fn Archive.load(take top: io.Folder) -> Archive {
  link = top.stat(current_link) else {
    // An interrupted first run can leave the first two, and a new disk has the third.
    may_be_there = [Side.first.folder, next_link, "lost+found"]
    if not top.list_names().all(name => may_be_there.has(name)) { fail Refusal.not_a_copy }
    return Archive { top, side: none, manifest: Manifest {} }
  }

  if link.kind is not :link { fail Refusal.not_a_copy }
  target = file_details.link_target_in(top, current_link)
  side = Side.all.first_where(side => side.folder.bytes == target) else fail Refusal.not_a_copy
  saved = manifest.decode(top.read("{side.folder}/manifest")) else fail Refusal.damaged_manifest
  Archive { top, side, manifest: saved }
}

// Opens the tree of logs that's on show.
pub fn Archive.current(self) -> io.Folder? { @top.subfolder("{(try @side).folder}/logs") }

// Opens the tree of logs that's out of sight, if there is one.
pub fn Archive.spare(self) -> io.Folder? {
  some(@top.subfolder("{other_than(@side).folder}/logs")) catch io.Error { reason: :missing, .. } {
    none
  }
}

fn other_than(side: Side?) -> Side {
  if side is some(:first) { :second } else { :first }
}

// Makes the survey's cut the one on show.
pub fn Archive.advance(take self, source: io.Folder, found: Survey, check: Check = :full) {
  proved require identical(found.earlier, @manifest)

  // The link is switched only after the spare has been extended, and then synced.
  claim before io.Folder.rename(_, _, _, _, _) { io.Folder.sync_tree returned _ }
  claim before io.Folder.sync_tree(_, _) { Trees.extend returned _ }
  claim before Trees.extend(_, _, _) { io.Folder.sync returned _ }

  // The side that it's switched to is the one that was synced, and wasn't on show.
  claim before file_details.make_symlink_below(_, _, target) {
    io.Folder.sync_tree(_, target) returned _ and target != (old @side)?.folder
  }

  claim before io.Folder.sync_tree(_, folder) {
    any save_manifest(_, side, _) returned _ { side.folder == folder }
  }

  // Before that, it's given a manifest that describes the cut and takes nothing back.
  claim before io.Folder.sync_tree(_, _) { save_manifest returned _ }
  claim before save_manifest(_, _, next) {
    found.is_described_by(next) and next.keeps_all_of(old @manifest)
  }

  // If the earlier copy was consistent, the new one is, in its old records as well as its new.
  claim before save_manifest(_, _, next) { whole_copy.stays_sound(old @manifest, found, next) }

  // The last run may have been killed before its switch was durable. A power cut would then put
  // the spare back on show.
  @top.sync()

  side = other_than(@side)
  @top.make_folders(side.folder)
  @top.make_folders("{side.folder}/logs", durable: false)
  on_show = @current() catch io.Error { reason: :missing, .. } { none }
  trees = Trees {
    source,
    exclusions: found.listing.exclusions,
    current: on_show,
    spare: @top.subfolder("{side.folder}/logs"),
  }

  extended = trees.extend(found, check)
  proof whole_copy.each_run_stays_sound(found, extended)
  save_manifest(@top, side, extended)
  @top.sync_tree(side.folder)

  @top.remove(next_link, durable: false)
  file_details.make_symlink_below(@top, next_link, side.folder)
  @top.rename(next_link, current_link)

  // A copy has both sides from now on, so one that loses its link isn't taken for a new one.
  if @side is none { @top.make_folders(Side.second.folder) }
}

fn save_manifest(top: io.Folder, side: Side, next: Manifest) {
  top.save("{side.folder}/manifest", next.encode(), durable: false)
}
