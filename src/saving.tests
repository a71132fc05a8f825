// These tests run the real main on a simulated machine, amid faults and other programs.
import sim
import unix { FileControl }
import server/scenarios {
  CommandResult, check_all_or_nothing, check_concurrent, read_file, run_command, write_file,
}
import ./main { changes, fresh, stale, with_notes }

const most_operations = 60

const being_written = "sums: the notes are being written, so try again later\n"

// How a run ended, and what another program did.
data Overlap<T> { run: CommandResult, done: T, was_during_run: Bool }

// Runs the command on new, stale notes, and has another program act just before one of the run's
// file operations, or else once it has ended. "link" is a symbolic link to the notes.
fn run_while<T: Owned>(command: Str, operation: Int, act: concurrent fn() -> T) -> Overlap<T> {
  for path in ["notes", "link"] { io.remove("./{path}") }
  write_file("notes", stale)
  file_details.make_symlink("notes", "link")
  (run, done) = sim.pause_at_file_operation(operation, 1m, () => run_command(command), _ => act())
  was_during_run = done is not none
  if operation == most_operations { expect not was_during_run }  // So no operation is left out.
  Overlap { run, done: done else act(), was_during_run }
}

// Whether an editor's save is lost if it comes just before this operation.
fn is_last_instant(command: Str, operation: Int) -> Bool {
  _ = run_while(command, operation, () => write_file("notes", "Edited."))
  read_file("notes") != "Edited."
}

fn permissions() -> (Int, Int, Int, List<List<u8>>) {
  notes = io.open("notes")
  found = file_details.metadata_of(notes)
  (found.mode, found.user, found.group, file_details.attributes(notes))
}

type PermissionChange = narrower | wider | owner | group | attribute

fn change_permissions(change: PermissionChange) {
  match change {
    :narrower => file_details.chmod("notes", 0o600)
    :wider => file_details.chmod("notes", 0o666)
    :owner => file_details.chown("notes", 7, none)
    :group => file_details.chown("notes", none, 7)
    :attribute => {
      notes = io.open_to_write("notes")
      expect FileControl.set_attribute(notes.handle, "user.label", "private") is :done
    }
  }
}

test "whatever fails, the notes are the old ones or the new ones" with scenarios {
  with_notes(stale, () => check_all_or_nothing("notes"))
}

test "two runs at once act as if one ran after the other" with scenarios {
  with_notes(stale, () => {
    check_concurrent(each("notes", "-n notes", "--weigh b notes"), each("notes", "-n notes"))
  })
}

test "what an editor saves during a run is kept" with scenarios {
  command = each("notes", "link")
  edited = `Now {a = 5}, so {b = a * 2 => 3}.`
  refreshed_edit = `Now {a = 5}, so {b = a * 2 => 10}.`
  with_notes(stale, () => {
    var endings = List<Text>()
    for operation in 1..=most_operations {
      Overlap { run, was_during_run, .. } =
        run_while(command, operation, () => write_file("notes", edited))

      // The report is about the version that was refreshed.
      is_edit_refreshed = read_file("notes") == refreshed_edit
      expect run == CommandResult {
        stdout: if is_edit_refreshed { "Changed:\n  line 1: b is 10 (was 3)\n" } else { changes },
      }

      if was_during_run {
        endings.push(read_file("notes") else panic("the notes are gone"))
      }
    }

    // The edit is refreshed if it comes early, and left as it is if it comes late. It's lost only
    // in the instant between the last look at the file and the rename, which is four calls.
    expect endings.count(ending => ending == fresh) == 4
    endings.dedup()
    expect endings == [refreshed_edit, fresh, edited]
  })
}

test "a change of permissions is kept whenever an editor's save would be" with scenarios {
  (command, change) = (each("notes", "link"), each(PermissionChange.all))
  with_notes(
    stale,
    () => for operation in 1..=most_operations {
      if is_last_instant(command, operation) { continue }
      Overlap { run, done: chosen, .. } = run_while(command, operation, () => {
        change_permissions(change)
        permissions()
      })

      expect run == CommandResult { stdout: changes }
      expect read_file("notes") == fresh
      expect (operation, permissions()) == (operation, chosen)
    },
  )
}

test "a program that has the notes open for writing loses none of its words" with scenarios {
  command = each("notes", "link")
  (first, rest) = each(("", " And more."), (" And \{5}", " more."))
  with_notes(stale, () => {
    var endings = List<Text>()
    for operation in 1..=most_operations {
      Overlap { run, done: writer, .. } = take run_while(command, operation, () => {
        file = io.open_to_write("notes")
        file.add(first)
        file
      })

      writer.add(rest)
      writer.close()
      if read_file("notes") == stale + first + rest {
        expect run == CommandResult { exit_code: 2, stderr: being_written }
        endings.push("left alone")
      } else if read_file("notes") == fresh + first + rest {
        expect run == CommandResult { stdout: changes }
        endings.push("refreshed first")
      } else {
        endings.push("lost")
      }
    }

    // They're lost only if it comes during the last look, which looks for a writer before a change.
    expect endings.count(ending => ending == "lost") == if first.is_empty() { 5 } else { 4 }
    endings.dedup()
    expect endings == ["left alone", "lost", "refreshed first"]
  })
}

test "only a run that would save minds that the notes are being written" with scenarios {
  with_notes(each(stale, fresh), () => {
    file_details.make_symlink("notes", "link")
    name = each("notes", "link")
    readers = ["--dry-run {name}", "--weigh b {name}"]
    usual = readers.map(command => run_command(command))
    writer = io.open_to_write("notes")
    expect readers.map(command => run_command(command)) == usual
    expect run_command(name) == CommandResult { exit_code: 2, stderr: being_written }
    writer.close()

    _reader = io.open("notes")
    expect run_command(name).exit_code == 0
    expect read_file("notes") == fresh
  })
}

test "the notes are saved if the system can't tell whether they're being written" with scenarios {
  with_notes(stale, () => {
    scenarios.main_host().edit_disk(disk => { disk.file_system = 0x6969 })  // This is NFS.
    _writer = io.open_to_write("notes")
    expect io.is_open_for_writing("notes") is none
    expect run_command("notes") == CommandResult { stdout: changes }
    expect read_file("notes") == fresh
  })
}
