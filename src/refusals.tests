// Which notes are refused, and what's printed. Most of these run the real main.
import server/scenarios { CommandResult, read_file, run_command }
import ./main { printed, refusal, with_notes }
import ./refresh

// Why a run refuses these notes. This is empty if it doesn't.
pub fn mistakes_in(text: Str) -> List<Mistake> {
  _ = refresh.refresh(text) catch refused { return refused.mistakes }
  []
}

pub fn refused_lines(text: Str) -> List<Int> { mistakes_in(text).map(mistake => mistake.line) }

pub fn with_lines(mistakes: [Mistake]) -> List<Text> {
  mistakes.map(mistake => "{mistake.line}: {mistake.message}")
}

pub const dash_for_range = "1: this may be meant for a range, so write ~900 from 800 to 1,200 "
  + "for a range, or ~800 - 1,200 to subtract"

// Expects these mistakes, each after its line number, and nothing else to be printed or saved.
fn expect_refusal(text: Str, mistakes: [Str]) {
  with_notes(text, () => {
    expect run_command(each("notes", "--dry-run notes")) == refusal(mistakes)
    expect read_file("notes") == text
  })
}

test "notes with a mark that can't be read are left alone" with scenarios {
  expect_refusal("\{1 + 1}\n\{a = 12,50}", ["2: 12,50 isn't a number like 1200, 1,200.50 or 7.5%"])
}

test "a name that's given twice is refused, whatever its capitals" with scenarios {
  expect_refusal("The rent was \{Rent = 900},\nand then \{rent = 950}, so \{rent * 12}.\n", [
    "2: rent is already the name of the mark on line 1",
  ])
}

test "an amount that's typed with => for = is kept" with scenarios {
  expect_refusal("Ann made \{wages => 52,300}.\nThe tax is \{tax = wages * 10%}.\n", [
    `1: nothing is named wages, so write {wages = 52,300} if that's its amount, or correct the name`,
  ])
}

test "a number that's typed after a missing amount is kept" with scenarios {
  expect_refusal("Her bonus was \{bonus = ? => ~500}, so we owe \{bonus * 22%}.\n", [
    "1: bonus is missing but shows ~500, so put that number in place of the ?, or delete it",
  ])
}

test "a number that's cut short is kept too, but isn't offered as the amount" with scenarios {
  expect_refusal("\{share => 0.0648…}\n\{part = ? => ~-0.3333…}\n", [
    "1: nothing is named share, so give that name to its exact amount or formula, "
      + "or correct the name",
    "2: part is missing but shows ~-0.3333…, "
      + "so put its exact amount or formula in place of the ?, or delete that number",
  ])
}

test "an amount that's cut short is refused" with scenarios {
  expect_refusal("Our share is \{share = 0.0648…}, so \{200 * share}.\n", [
    `1: expected an operator, a #tag or the closing }, but found "…"`,
  ])
}

test "every other result is replaced" with scenarios {
  text = "\{tax = typo => 50} and \{typo * 2 => 50}.\n\{net => 7}, since \{Net = 9}.\n"
  with_notes(text + "\{bonus = ? => ?}\n", () => {
    expect run_command("notes") == CommandResult {
      exit_code: 1,
      stdout: "Changed:\n  line 1: tax is error (was 50)\n  line 1: \{typo * 2} is error (was 50)\n"
        + "  line 2: \{net} is 9 (was 7)\n\nMissing amounts:\n  line 3: bonus\n",
      stderr: "notes:1: can't work out tax: nothing is named typo\n"
        + "notes:1: can't work out \{typo * 2}: nothing is named typo\n",
    }

    expect read_file("notes")
      == text.replace("50", "error").replace("7", "9") + "\{bonus = ? => ?}\n"
  })
}

test "a range after a firm amount is refused" with scenarios {
  expect_refusal("Her tips came to \{tips = 950 from 800 to 1,200}, so \{tips * 2}.\n", [
    `1: expected an operator, a #tag or the closing }, but found "from" `
      + "(a range only follows a guessed amount, as in ~900 from 800 to 1,200 #tag)",
  ])
}

test "a guess outside its range is refused" with scenarios {
  expect_refusal("\{tips = ~1,300 from 800 to 1,200}\n", [
    "1: the guess is outside this range, so change one or the other",
  ])
}

test "a range that's written with a dash isn't subtracted" with scenarios {
  text = `Ann made {52,300 #income}, and {tips = ~800-1,200 #income} in tips, so {sum(#income)}.`
  expect_refusal(text, [dash_for_range])
}

test "a currency sign or an odd space that's in the way is named" with scenarios {
  text = printed([
    `The fee was {fee = $ 500}.`,
    `The fund made {gain = ~100 from $-800 to $900}.`,
    "The toll was \{toll =\u{a0}500}.",
  ])

  expect_refusal(text, [
    "1: a currency sign goes straight before the digits, as in $800 or -$800",
    "2: in this range, a currency sign goes straight before the digits, as in $800 or -$800",
    "3: this mark has an odd space, U+00A0, so put a plain space in its place or delete it",
  ])
}

test "an underlined title doesn't put Bob's income in Ann's total" with scenarios {
  text = "# Ann\n\{100 #income}\nIn all \{ann = sum(#income here)}.\n\nBob\n===\n\{50 #income}\n"
  expect_refusal(text, [
    "6: this underline may be meant for a title, so write a # heading, or put a blank line between",
  ])
}

test "a pasted statement doesn't end a section" with scenarios {
  text = "# Giving\n\{100 #gift}, of \{gifts = sum(#gift here)} in all.\n"
    + "```\n# 1042 Food bank 50.00\n```\nThat check was \{50 #gift}.\n"
  expect_refusal(text, [
    "4: this heading is in line 3's fence, so indent the line by four spaces, or close the fence",
  ])
}

test "front matter, rules and a fence with no heading leave no doubt" with scenarios {
  text = "---\nyear: 2026\n---\n# Giving\n--------\n"
    + "```text\nDate   Payee\n------------\n    # 1042 Food bank \{50 #gift}\n```\n"
    + "#church took \{100 #gift}\n-----\nIn all \{gifts = sum(#gift here)}.\n\n---\n"
    + "# Work\n\{7 #gift} \{sum(#gift in \"Work\")}\n"
  with_notes(text, () => {
    expect run_command("notes") == CommandResult {
      stdout: "Changed:\n  line 13: gifts is 150 (new)\n"
        + "  line 17: \{sum(#gift in \"Work\")} is 7 (new)\n",
    }
  })
}

test "a doubtful heading doesn't matter if no total keeps to a section" with scenarios {
  text = "Ann\n===\n\{100 #income}\n```\n# 1042\n```\nBob\n---\n"
    + "\{50 #income}, so \{income = sum(#income)}.\n"
  with_notes(text, () => {
    expect run_command("notes")
      == CommandResult { stdout: "Changed:\n  line 9: income is 150 (new)\n" }
  })
}

test "the mistakes on one line keep their order" with scenarios {
  expect_refusal(`{a => 1} {b = 2} {b = ? => 3} {c = ? => 4}`, [
    "1: b is missing but shows 3, so put that number in place of the ?, or delete it",
    "1: b is already the name of the mark on line 1",
    "1: c is missing but shows 4, so put that number in place of the ?, or delete it",
    `1: nothing is named a, so write {a = 1} if that's its amount, or correct the name`,
  ])
}

test "a mark that can't be read keeps its place among the mistakes on its line" with scenarios {
  expect_refusal(`{b = 1} {1 +} {b = 2} {(5)} {c = ? => 4} }`, [
    "1: expected a number or a name before the }",
    "1: b is already the name of the mark on line 1",
    "1: write a loss as -500, and not as (500)",
    "1: c is missing but shows 4, so put that number in place of the ?, or delete it",
    `1: this } closes nothing (for a plain brace, write \})`,
  ])
}
