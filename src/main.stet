// sums [--dry-run] [--weigh NAME] FILE
//
// Refreshes the results in a file of notes, and prints what changed and what isn't final. With
// --weigh it saves nothing, and prints how far each guess could move one result.
import cli
import io
import system { Disk }
import ./last_look { LastLook }
import ./notes { Mistake, Unreadable }
import ./refresh { Refreshed }
import ./report { Report }
import ./weigh { UnknownName }

// Recalculates the amounts and formulas in your notes, and refreshes their results in place.
// Write {wages = 52,300 #income} for an amount, {tips = ~900 #income} for a guess, {bonus = ?} for
// one that's missing, and {income = wages + tips} for a formula. A guess may have a range, as in
// {tips = ~900 from 800 to 1,200}.
data Options {
  file: cli.File,  // the notes
  dry_run: Bool,   // report, but leave the file as it is
  weigh: Text?,    // say how far each guess could move this result, and save nothing
}

Options is cli.Cli {
  file as "FILE", dry_run as "-n --dry-run", weigh as "--weigh NAME"
}

data BeingWritten {}

const mistakes_code: u8 = 1
const file_failed_code: u8 = 2
const unknown_name_code: u8 = 2
const output_lost_code: u8 = 3

// The notes are only ever replaced whole, so that a crash can't leave a part of them.
claim never uses files except [files.read, io.update]

fn run(path: Path, is_dry_run: Bool, name_to_weigh: Text?) -> Report {
  claim if is_dry_run or name_to_weigh is not none { save_refreshed never called }
  claim never uses files except [files.read, save_refreshed]

  if name_to_weigh is some(name) { return weigh.weigh(io.read_text(path), name) }
  refreshed = if is_dry_run { refresh.refresh(io.read_text(path)) } else { save_refreshed(path) }
  ending = if is_dry_run { "\nThis was a dry run, so nothing was saved.\n" } else { "" }
  Report { summary: refreshed.summary + ending, mistakes: refreshed.mistakes }
}

// If the notes or their permissions are changed meanwhile, this starts again from how they are now.
fn save_refreshed(path: Path) -> Refreshed {
  loop {
    return update_notes(path) catch io.Error { reason: :changed, .. } {
      if last_look.is_being_written(path) { fail BeingWritten {} }
      continue
    }
  }
}

fn update_notes(path: Path) -> Refreshed {
  var latest: Refreshed? = none, is_same = false

  // allow(bypassed-provider): only the file's replacement has to go through it.
  with Disk = LastLook(path) {
    io.update(path, contents => {
      // What's saved is what the file held, refreshed. Notes that can't be read aren't saved.
      claim if succeeds {
        contents is some(held)
          and held.utf8() is some(text)
          and refresh.is_refreshed(notes.read(text), result)
      }

      bytes = contents else fail io.error(path, :missing)
      refreshed = refresh.refresh(bytes.utf8() else fail io.error(path, :not_utf8))
      latest = refreshed
      is_same = refreshed.text.bytes == bytes
      copy refreshed.text.bytes
    })
  }

  // Notes that stay the same get no last look, but the report could be of just a part of them.
  if is_same and last_look.is_being_written(path) { fail BeingWritten {} }
  latest else panic("an update that succeeds has called its function")
}

fn print_mistakes(file: cli.File, mistakes: [Mistake]) {
  for mistake in mistakes {
    io.print_error("{file.text()}:{mistake.line}: {mistake.message}")
  }
}

fn main() -> u8 {
  options = cli.read<Options>("sums") catch e { return cli.report(e) }
  found = run(options.file.path(), options.dry_run, options.weigh) catch e {
    return match e {
      Unreadable(unreadable) => {
        print_mistakes(options.file, unreadable.mistakes)
        io.report(mistakes_code, "sums: nothing was refreshed, so the results may be out of date")
      }
      UnknownName(unknown) =>
        io.report(unknown_name_code, "sums: nothing is named {system.unquoted_line(unknown.name)}")
      BeingWritten(_) =>
        io.report(file_failed_code, "sums: the notes are being written, so try again later")
      io.Error(error) => io.report(file_failed_code, "sums: {error}")
    }
  }

  code = if found.mistakes.is_empty() { 0 } else { mistakes_code }
  io.write_stdout(found.summary) catch e {
    print_mistakes(options.file, found.mistakes)
    return io.report(output_lost_code, "sums: the report was lost: {e}")
  }

  print_mistakes(options.file, found.mistakes)
  code
}
