// These tests run the real main on a simulated machine, and read its whole report.
import server/scenarios { CommandResult, read_file, run_command }
import ./main { printed, with_notes }

pub const ranged = [
  `Ann made {wages = 50,000 #income}, and {tips = ~900 from 800 to 1,200 #income} in tips.`,
  `The tax on {income = sum(#income)} is {tax = round(income * rate)}, at {rate = ~12% from 10% to 12%}.`,
  `{capped = min(500, tips)} and {tips - tips}.`,
  `{state = income * ~5%}, so {from = tax + state}.`,
].join("\n")

const giving = printed([
  `# Giving`,
  `We gave {250 #gift} and about {plate = ~120.50 #gift}, and {40 #gfit} by check \{no. 12\}.`,
  `That makes {gifts = sum(#gift here) => 250}.`,
  `With {levy = ?}, it comes to {all = gifts + levy => 300}.`,
])

// Expects this report and no mistake, and that a second run changes nothing.
fn expect_report(text: Str, stdout: Str) {
  with_notes(text, () => {
    expect run_command("notes") == CommandResult { stdout }
    saved = read_file("notes")
    again = run_command("notes")
    expect again.exit_code == 0 and again.stdout.starts_with("No result changed.\n")
    expect read_file("notes") == saved
  })
}

test "a dry run, a run and a second run all say what isn't final" with scenarios {
  changed =
    printed([`Changed:`, `  line 3: gifts is ~370.50 (was 250)`, `  line 4: all is ? (was 300)`])
  not_final = printed([
    "",
    `Guesses:`,
    `  line 2: plate = ~120.50 #gift`,
    "",
    `Results that rest on guesses:`,
    `  line 3: gifts is ~370.50, resting on plate (line 2)`,
    "",
    `Missing amounts:`,
    `  line 4: levy`,
    "",
    `Results that wait for missing amounts:`,
    `  line 4: all needs levy (line 4)`,
    "",
    `Tagged, but in no total of that tag:`,
    `  line 2: #gfit on {40 #gfit}`,
  ])

  saved = giving.replace("=> 250", "=> ~370.50").replace("=> 300", "=> ?")
  with_notes(giving, () => {
    expect run_command("--dry-run notes") == CommandResult {
      stdout: changed + not_final + "\nThis was a dry run, so nothing was saved.\n",
    }

    expect read_file("notes") == giving
    expect run_command("notes") == CommandResult { stdout: changed + not_final }
    expect read_file("notes") == saved
    expect run_command("notes") == CommandResult { stdout: "No result changed.\n" + not_final }
    expect read_file("notes") == saved
  })
}

test "each rounding goes its own way, and a dash after a guessed loss subtracts" with scenarios {
  text = printed([
    `{a = round(-2.5)} {b = round_up(2,001 to 50)} {c = round_down(-149.99 to 50)} {d = round(1.005 to 0.01)}`,
    `{e = ~-800-200}`,
  ])

  expect_report(text, printed([
    `Changed:`,
    `  line 1: a is -3 (new)`,
    `  line 1: b is 2,050 (new)`,
    `  line 1: c is -100 (new)`,
    `  line 1: d is 1.01 (new)`,
    `  line 2: e is ~-1,000 (new)`,
    "",
    `Guesses:`,
    `  line 2: e = ~-800-200`,
    "",
    `Results that rest on guesses:`,
    `  line 2: e is ~-1,000, resting on e (line 2)`,
  ]))
}

test "any other dash subtracts" with scenarios {
  text = printed([`{fee = 50}`, `{a = ~800 - 1,200} {b = ~800-fee} {c = 800-1,200}`])
  expect_report(text, printed([
    `Changed:`,
    `  line 2: a is ~-400 (new)`,
    `  line 2: b is ~750 (new)`,
    `  line 2: c is -400 (new)`,
    "",
    `Guesses:`,
    `  line 2: a = ~800 - 1,200`,
    `  line 2: b = ~800-fee`,
    "",
    `Results that rest on guesses:`,
    `  line 2: a is ~-400, resting on a (line 2)`,
    `  line 2: b is ~750, resting on b (line 2)`,
  ]))
}

test "a title that fits two sections spoils only its own total" with scenarios {
  text = "# Ann\r\n## Work\r\n\{100 #pay}\r\n## Home\r\n\{20 #pay}\r\n"
    + "# Bob\r\n## Work\r\n\{3 #pay}\r\n# Sums\r\n"
    + `{a = sum(#pay in "ann")} {b = sum(#pay in "Bob" / "Work")} {c = sum(#pay in "Work")}`
    + "\r\n"
  with_notes(text, () => {
    expect run_command("notes") == CommandResult {
      exit_code: 1,
      stdout: printed([
        `Changed:`,
        `  line 10: a is 120 (new)`,
        `  line 10: b is 3 (new)`,
        `  line 10: c is error (new)`,
      ]),
      stderr: "notes:10: can't work out c: \"Work\" could be the section on line 2 or 7\n",
    }
  })
}

test "what needs a circle is an error, even if it also needs a missing amount" with scenarios {
  text = printed([`{a = b + 1 => 5} {b = a}`, `{c = a + gap} {gap = ?} {d = 2 * 3}`])
  with_notes(text, () => {
    expect run_command("notes") == CommandResult {
      exit_code: 1,
      stdout: printed([
        `Changed:`,
        `  line 1: a is error (was 5)`,
        `  line 1: b is error (new)`,
        `  line 2: c is error (new)`,
        `  line 2: d is 6 (new)`,
        "",
        `Missing amounts:`,
        `  line 2: gap`,
      ]),
      stderr: printed([
        `notes:1: can't work out a: it depends on itself`,
        `notes:1: can't work out b: it depends on itself`,
      ]),
    }
  })
}

test "a result whose guesses all have ranges is given bounds" with scenarios {
  with_notes(ranged, () => {
    expect run_command("notes") == CommandResult {
      stdout: printed([
        `Changed:`,
        `  line 2: income is ~50,900 (new)`,
        `  line 2: tax is ~6,108 (new)`,
        `  line 3: capped is ~500 (new)`,
        `  line 3: {tips - tips} is ~0 (new)`,
        `  line 4: state is ~2,545 (new)`,
        `  line 4: from is ~8,653 (new)`,
        "",
        `Guesses:`,
        `  line 1: tips = ~900 from 800 to 1,200 #income`,
        `  line 2: rate = ~12% from 10% to 12%`,
        `  line 4: state = income * ~5%`,
        "",
        `Results that rest on guesses:`,
        `  line 2: income is ~50,900, from 50,800 to 51,200, resting on tips (line 1)`,
        `  line 2: tax is ~6,108, from 5,080 to 6,144, resting on tips (line 1), rate (line 2)`,
        `  line 3: capped is ~500, from 500 to 500, resting on tips (line 1)`,
        `  line 3: {tips - tips} is ~0, from -400 to 400, resting on tips (line 1)`,
        `  line 4: state is ~2,545, resting on tips (line 1), state (line 4)`,
        `  line 4: from is ~8,653, resting on tips (line 1), rate (line 2), state (line 4)`,
      ]),
    }
  })
}

test "bounds stay exact, and it's no mistake to have none" with scenarios {
  text = printed([
    `{gain = ~2 from -3 to 4} {people = ~4 from 3 to 6}`,
    `{each = -100 / people} {thrice = each * 3} {mixed = gain * -people}`,
    `{ratio = 10 / gain} {least = min(1, ratio)}`,
  ])

  with_notes(text, () => {
    expect run_command("notes") == CommandResult {
      stdout: printed([
        `Changed:`,
        `  line 2: each is ~-25 (new)`,
        `  line 2: thrice is ~-75 (new)`,
        `  line 2: mixed is ~-8 (new)`,
        `  line 3: ratio is ~5 (new)`,
        `  line 3: least is ~1 (new)`,
        "",
        `Guesses:`,
        `  line 1: gain = ~2 from -3 to 4`,
        `  line 1: people = ~4 from 3 to 6`,
        "",
        `Results that rest on guesses:`,
        `  line 2: each is ~-25, from -33.3334 to -16.6666, resting on people (line 1)`,
        `  line 2: thrice is ~-75, from -100 to -50, resting on people (line 1)`,
        `  line 2: mixed is ~-8, from -24 to 18, resting on gain (line 1), people (line 1)`,
        `  line 3: ratio is ~5, with no bounds, resting on gain (line 1)`,
        `  line 3: least is ~1, with no bounds, resting on gain (line 1)`,
      ]),
    }
  })
}

test "a share that doesn't divide evenly is no mistake" with scenarios {
  text = printed([
    `The office is {office = 120} of our {house = 1,850} square feet, or {share = office / house => error}.`,
    `Water cost {water = 200}, so we claim {round(water * share) => error}.`,
  ])

  expect_report(text, printed([
    `Changed:`,
    `  line 1: share is 0.0648… (was error)`,
    `  line 2: {round(water * share)} is 13 (was error)`,
  ]))
}

test "digits that never end are cut after four places" with scenarios {
  text = printed([
    `{a = 2 / 3} {b = -2 / 3} {c = 10 / 101}`,
    `{d = 1 / 300,000} {e = -1 / 300,000} {f = 1 / 64} {g = 10,000 / 7}`,
  ])

  expect_report(text, printed([
    `Changed:`,
    `  line 1: a is 0.6666… (new)`,
    `  line 1: b is -0.6666… (new)`,
    `  line 1: c is 0.0990… (new)`,
    `  line 2: d is 0.0000… (new)`,
    `  line 2: e is -0.0000… (new)`,
    `  line 2: f is 0.015625 (new)`,
    `  line 2: g is 1,428.5714… (new)`,
  ]))
}

test "a third of a guess can be totaled" with scenarios {
  text = printed([
    `The cabin should fetch {price = ~100,000}, and our third is {ours = price / 3 #gain}.`,
    `With {500 #gain} from shares, that makes {gains = sum(#gain)}.`,
  ])

  expect_report(text, printed([
    `Changed:`,
    `  line 1: ours is ~33,333.3333… (new)`,
    `  line 2: gains is ~33,833.3333… (new)`,
    "",
    `Guesses:`,
    `  line 1: price = ~100,000`,
    "",
    `Results that rest on guesses:`,
    `  line 1: ours is ~33,333.3333…, resting on price (line 1)`,
    `  line 2: gains is ~33,833.3333…, resting on price (line 1)`,
  ]))
}

test "a result that's cut short has the usual bounds" with scenarios {
  text = printed([`{people = ~6 from 3 to 7} pay {each = 100 / people}.`])

  expect_report(text, printed([
    `Changed:`,
    `  line 1: each is ~16.6666… (new)`,
    "",
    `Guesses:`,
    `  line 1: people = ~6 from 3 to 7`,
    "",
    `Results that rest on guesses:`,
    `  line 1: each is ~16.6666…, from 14.2857 to 33.3334, resting on people (line 1)`,
  ]))
}

test "a result that's cut short hides no error and no missing amount" with scenarios {
  text = printed([
    `{third = 1 / 3}, again {third}, and {none = 5 / 0}.`,
    `{bonus = ?} gives {part = bonus * third}.`,
  ])

  stdout = printed([
    `Changed:`,
    `  line 1: third is 0.3333… (new)`,
    `  line 1: {third} is 0.3333… (new)`,
    `  line 1: none is error (new)`,
    `  line 2: part is ? (new)`,
    "",
    `Missing amounts:`,
    `  line 2: bonus`,
    "",
    `Results that wait for missing amounts:`,
    `  line 2: part needs bonus (line 2)`,
  ])

  with_notes(text, () => {
    stderr = "notes:1: can't work out none: it divides by zero\n"
    expect run_command("notes") == CommandResult { exit_code: 1, stdout, stderr }
  })
}
