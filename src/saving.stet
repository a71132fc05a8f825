// Saves the refreshed notes, and keeps what another program does to them meanwhile.
import file_details
import io
import system { Disk, FileTime, OpenFile }
import unix { FileInfo }
import ./notes
import ./refresh
import ./report { Report }

pub data BeingWritten {}

type Attempt =
  | saved(Report)
  | up_to_date(Report)  // There was nothing to save.
  | interrupted         // Another program changed the notes, or had them open for writing.

// If the notes or their permissions are changed meanwhile, this starts again from how they are now.
pub fn save_refreshed(path: Path) -> Report {
  loop {
    attempt = try_to_save(path)
    if attempt is :saved(found) { return found }

    // A writer that has finished by now is no reason to give up. One that hasn't matters even if
    // the notes are up to date, since the report could be of just a part of them.
    if is_being_written(path) { fail BeingWritten {} }
    if attempt is :up_to_date(found) { return found }
  }
}

fn try_to_save(path: Path) -> Attempt {
  var last_look = LastLook(path)

  // `io.update` has no result, so this is the only way to get the report out of it.
  var latest: Report? = none

  // allow(bypassed-provider): only the file's replacement has to go through it.
  with Disk = edit last_look {
    io.update(path, contents => {
      // What's saved is what the file held, refreshed. Notes that are refused aren't saved.
      claim if succeeds {
        contents is some(held)
          and held.utf8() is some(text)
          and refresh.is_refreshed(notes.read(text), result)
      }

      bytes = contents else fail io.error(path, :missing)
      refreshed = refresh.refresh(bytes.utf8() else fail io.error(path, :not_utf8))
      latest = refreshed.report
      copy refreshed.text.bytes
    })
  } catch io.Error(error) {
    if error.reason is :changed or last_look.finding == :being_written { return :interrupted }
    fail error
  }

  found = latest else panic("an update that succeeds has called its function")
  if last_look.finding == :undisturbed { :saved(found) } else { :up_to_date(found) }
}

// Looks at the notes once more, just before `io.update` puts their new version in their place, and
// makes it fail if they're disturbed. Make one before the update begins.
//
// `io.update` only checks that their bytes are the same, and gives the new file the permissions
// that they had at first. Its function can't check the rest, since that returns before the new file
// is written and synced, which takes a while. So this wraps the disk, to get in after the sync.
type LastLook {
  path: Path,
  at_first: Stamp?,
  finding: Finding? = none,  // Notes that stay the same aren't replaced, so they get no last look.
}

type Finding = undisturbed | changed | being_written

fn LastLook.new(path: Path) -> LastLook { LastLook { path, at_first: stamp_of(path) } }

// In this order, a writer that finishes between the two looks is seen by the second.
fn LastLook.look(self) -> Finding {
  if is_being_written(@path) { return :being_written }
  if stamp_of(@path) == @at_first { :undisturbed } else { :changed }
}

LastLook is Disk {
  // Whatever comes between the look and the rename is lost, so nothing else may be done there.
  fn publish(edit self, draft: OpenFile, even_if_canceled: Bool, stays_open: Bool) -> Disk.publish {
    finding = @look() catch e { return :failed(e.reason) }
    @finding = finding
    match finding {
      :undisturbed => Disk.publish(draft, even_if_canceled, stays_open)
      :changed => :failed(:changed)
      :being_written => :failed(:busy)
    }
  }

  forward open, open_like, open_to_change, open_above, close, keep_open, unlink
  forward save_target, draft, draft_in_turn, draft_like, create_to_replace
  forward read_at, read_at_yielding, write_at, copy_range, resize, reserve, truncate_and_reopen
  forward sync, sync_yielding, sync_parent, lock, is_locked
  forward size, stat_file, free_space, real_path
}

// Whether a program has the file open for writing. This is false where the system can't tell.
fn is_being_written(path: Path) -> Bool {
  io.is_open_for_writing(file_details.resolve_link(path)) == true
}

// Any change moves `changed`, unless it comes in the same tick of the disk's clock as the last one.
data Stamp {
  changed: FileTime,
  mode: Int,
  user: Int,
  group: Int,

  // These are the system's answers as they stand, since a disk may have no attributes.
  attributes: FileInfo.read_attributes,
  acl: FileInfo.get_attribute,
}

// This is none if there's no such file, which is for `io.update` to report.
fn stamp_of(path: Path) -> Stamp? {
  found = try file_details.metadata(path, follow: true)
  if found.kind is not :file { return none }
  file = io.open(path)
  Stamp {
    changed: found.changed,
    mode: found.mode,
    user: found.user,
    group: found.group,
    attributes: FileInfo.read_attributes(file.handle),
    acl: FileInfo.get_attribute(file.handle, "system.posix_acl_access"),
  }
}
