// sums [--dry-run] [--weigh NAME] FILE
//
// Refreshes the results in a file of notes, and prints what changed and what isn't final. With
// --weigh it saves nothing, and prints how far each guess could move one result.
import cli
import io
import system
import ./mistake { Mistake, Refused }
import ./refresh
import ./report { Report }
import ./saving { BeingWritten }
import ./weigh { UnknownName }

// Recalculates the amounts and formulas in your notes, and refreshes their results in place.
// Write {wages = 52,300 #income} for an amount, {tips = ~900 #income} for a guess, {bonus = ?} for
// one that's missing, and {income = wages + tips} for a formula. A guess may have a range, as in
// {tips = ~900 from 800 to 1,200}.
data Options {
  file: cli.File,  // the notes
  dry_run: Bool,   // report, but leave the file as it is
  weigh: Text?,    // say how far each guess could move this result, and save nothing
}

Options is cli.Cli {
  file as "FILE", dry_run as "-n --dry-run", weigh as "--weigh NAME"
}

const mistakes_code: u8 = 1
const file_failed_code: u8 = 2
const unknown_name_code: u8 = 2
const output_lost_code: u8 = 3

// The notes are only ever replaced whole, so that a crash can't leave a part of them.
claim never uses files except [files.read, io.update]

fn run(path: Path, is_dry_run: Bool, name_to_weigh: Text?) -> Report {
  claim if is_dry_run or name_to_weigh is not none { saving.save_refreshed never called }
  claim never uses files except [files.read, saving.save_refreshed]

  if name_to_weigh is some(name) { return weigh.weigh(io.read_text(path), name) }
  if not is_dry_run { return saving.save_refreshed(path) }
  var found = refresh.refresh(io.read_text(path)).report
  found.summary.add("\nThis was a dry run, so nothing was saved.\n")
  found
}

fn print_mistakes(file: cli.File, mistakes: [Mistake]) {
  for mistake in mistakes {
    io.print_error("{file.text()}:{mistake.line}: {mistake.message}")
  }
}

fn main() -> u8 {
  options = cli.read<Options>("sums") catch e { return cli.report(e) }
  found = run(options.file.path(), options.dry_run, options.weigh) catch e {
    return match e {
      Refused(refused) => {
        print_mistakes(options.file, refused.mistakes)
        io.report(mistakes_code, "sums: nothing was refreshed, so the results may be out of date")
      }
      UnknownName(unknown) =>
        io.report(unknown_name_code, "sums: nothing is named {system.unquoted_line(unknown.name)}")
      BeingWritten(_) =>
        io.report(file_failed_code, "sums: the notes are being written, so try again later")
      io.Error(error) => io.report(file_failed_code, "sums: {error}")
    }
  }

  code = if found.mistakes.is_empty() { 0 } else { mistakes_code }
  io.write_stdout(found.summary) catch e {
    print_mistakes(options.file, found.mistakes)
    return io.report(output_lost_code, "sums: the report was lost: {e}")
  }

  print_mistakes(options.file, found.mistakes)
  code
}
