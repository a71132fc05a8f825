// Looks at the notes once more, just before `io.update` puts their new version in their place.
//
// `io.update` only checks that their bytes are the same, and gives the new file the permissions
// that they had at first. Its function can't check the rest, since that returns before the new file
// is written and synced, which takes a while. So this wraps the disk, to get in after the sync.
import file_details
import io
import system { Disk, FileTime, OpenFile }
import unix { FileInfo }

// Whether a program has the file open for writing. This is false where the system can't tell.
pub fn is_being_written(path: Path) -> Bool {
  io.is_open_for_writing(file_details.resolve_link(path)) == true
}

// Make one before the update begins. That then fails with :changed if the notes have changed in any
// way, or are being written.
pub type LastLook { path: Path, at_first: Stamp? }

pub fn LastLook.new(path: Path) -> LastLook { LastLook { path, at_first: stamp_of(path) } }

// Any change moves `changed`, unless it comes in the same tick of the disk's clock as the last one.
data Stamp {
  changed: FileTime,
  mode: Int,
  user: Int,
  group: Int,

  // These are the system's answers as they stand, since a disk may have no attributes.
  attributes: FileInfo.read_attributes,
  acl: FileInfo.get_attribute,
}

// This is none if there's no such file, which is for `io.update` to report.
fn stamp_of(path: Path) -> Stamp? {
  found = try file_details.metadata(path, follow: true)
  if found.kind is not :file { return none }
  file = io.open(path)
  Stamp {
    changed: found.changed,
    mode: found.mode,
    user: found.user,
    group: found.group,
    attributes: FileInfo.read_attributes(file.handle),
    acl: FileInfo.get_attribute(file.handle, "system.posix_acl_access"),
  }
}

// In this order, a writer that finishes between the two looks is seen by the second.
fn LastLook.is_undisturbed(self) -> Bool {
  not is_being_written(@path) and stamp_of(@path) == @at_first
}

pub LastLook is Disk {
  fn publish(self, draft: OpenFile, even_if_canceled: Bool, stays_open: Bool) -> Disk.publish {
    is_safe = @is_undisturbed() catch e { return :failed(e.reason) }
    if is_safe { Disk.publish(draft, even_if_canceled, stays_open) } else { :failed(:changed) }
  }

  forward open, open_like, open_to_change, open_above, close, keep_open, unlink
  forward save_target, draft, draft_in_turn, draft_like, create_to_replace
  forward read_at, read_at_yielding, write_at, copy_range, resize, reserve, truncate_and_reopen
  forward sync, sync_yielding, sync_parent, lock, is_locked
  forward size, stat_file, free_space, real_path
}
