// These tests run the real main on a simulated machine. So do those in refusals.tests,
// report.tests, saving.tests and weigh.tests, which share the helpers below.
import server/scenarios {
  CommandResult, read_file, read_file_bytes, run_command, start_command, write_file,
}

pub const stale = "\u{feff}We had \{a = 2},\r\nso \{b = a * 2 => 3}."
pub const fresh = "\u{feff}We had \{a = 2},\r\nso \{b = a * 2 => 4}."
pub const changes = "Changed:\n  line 2: b is 4 (was 3)\n"

pub fn with_notes(text: Str, scene: fn()) {
  scenarios.run(main, autostart: false, files: [("notes", text)], scene)
}

pub fn printed(lines: [Str]) -> Text { lines.join("\n") + "\n" }

// How a run ends if it refuses the notes for these mistakes, each after its line number.
pub fn refusal(mistakes: [Str]) -> CommandResult {
  CommandResult {
    exit_code: 1,
    stderr: mistakes.map(mistake => "notes:{mistake}\n").join("")
      + "sums: nothing was refreshed, so the results may be out of date\n",
  }
}

test "the notes are refreshed in place, once" with scenarios {
  with_notes(stale, () => {
    expect run_command("notes") == CommandResult { stdout: changes }
    expect read_file("notes") == fresh
    expect run_command("notes") == CommandResult { stdout: "No result changed.\n" }
    expect read_file("notes") == fresh
  })
}

const example: [u8] = embed "../example/taxes.md"

// `stet test --thorough` damages this file too, so it has every part of the format.
test "a household's notes are refreshed" with scenarios {
  start = (example.utf8() else panic("the example is text")) + "#\u{a0}Café #\r### Tips\r\n"
  mark = `\{ {~£7.5 #t} {~1 from -$2 to 150% #t} `
    + `{round_up(min(-1,000, sum(#t in "café" / "Tips")) / 3 to 50)`
  with_notes(start + mark + "}", () => {
    expect run_command("notes").exit_code == 0
    expect read_file("notes") == start + mark + " => ~-350}"
  })
}

test "a dry run only reports" with scenarios {
  with_notes(stale, () => {
    expect run_command("--dry-run notes")
      == CommandResult { stdout: changes + "\nThis was a dry run, so nothing was saved.\n" }
    expect read_file("notes") == stale
  })
}

test "a formula that can't be worked out is an error, and the rest is refreshed" with scenarios {
  with_notes(`{a = b => 1} {2 * 2 => 4} {1 + 1}`, () => {
    expect run_command("notes") == CommandResult {
      exit_code: 1,
      stdout: "Changed:\n  line 1: a is error (was 1)\n  line 1: \{1 + 1} is 2 (new)\n",
      stderr: "notes:1: can't work out a: nothing is named b\n",
    }

    expect read_file("notes") == `{a = b => error} {2 * 2 => 4} {1 + 1 => 2}`
  })
}

test "every mistake is printed, and gives the same exit code in a dry run" with scenarios {
  with_notes("\{a}\n\{1 / 0}", () => {
    run = run_command(each("notes", "-n notes"))
    expect run.exit_code == 1
    expect run.stderr
      == "notes:1: can't work out \{a}: nothing is named a\n"
        + "notes:2: can't work out \{1 / 0}: it divides by zero\n"
  })
}

test "guesses and missing amounts aren't mistakes" with scenarios {
  with_notes(`{a = ?} {b = ~2} {a + b} {b * 2}`, () => {
    run = run_command("notes")
    expect run.exit_code == 0 and run.stderr == ""
    expect read_file("notes") == `{a = ?} {b = ~2} {a + b => ?} {b * 2 => ~4}`
  })
}

test "a file that's missing or isn't text is refused" with scenarios {
  with_notes("", () => {
    flag = each("", "-n ", "--weigh b ")
    expect run_command("{flag}other")
      == CommandResult { exit_code: 2, stderr: "sums: \"other\": no such file or folder\n" }
    expect read_file("other") is none

    latin_1 = concat([`{1 + 1} caf`, [0xe9]])
    write_file("notes", latin_1)
    expect run_command("{flag}notes")
      == CommandResult { exit_code: 2, stderr: "sums: \"notes\": it isn't UTF-8 text\n" }
    expect read_file_bytes("notes") == latin_1
  })
}

test "a report that nobody reads doesn't stop the save" with scenarios {
  with_notes(stale, () => {
    process = start_command("notes")
    process.close_output()
    expect process.wait_for_exit(1m) == 3
    expect read_file("notes") == fresh
  })
}

test "mistakes are printed even if the report is lost" with scenarios {
  with_notes(`{a}`, () => {
    process = start_command("notes")
    process.close_output()
    expect process.wait_for_exit(1m) == 3
    expect process.stderr().starts_with("notes:1: can't work out \{a}: nothing is named a\n")
  })
}
