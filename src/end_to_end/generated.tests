// Generated books, most of which are compared with the slow model.
import server/scenarios { CommandResult, run_command }
import /src/main { with_tool }
import /src/model
import ./tool { check, repair, repaired, unmendable }

test "the whole report matches a simple model" (steps: List<model.Step>, multiple: model.Multiple)
    with scenarios {
  book = model.gather(steps, multiple)
  with_tool(() => {
    outcome = check(book.plan())
    expect (Int(outcome.exit_code), outcome.stdout) == book.outcome()
    expect run_command("--layout", input: book.plan())
      == CommandResult { ..outcome, stdout: book.layout() + outcome.stdout }
  })
}

test "--repair refuses just the books with a spread that blanks can't mend, and names the first" (
  steps: List<model.Step>,
  multiple: model.Multiple,
) with scenarios {
  book = model.gather(steps + [:insert_blank], multiple)
  with_tool(() => {
    if book.first_unmendable_half() is some((name, line)) {
      expect repair(book.plan()) == unmendable(name.name, line)
    } else {
      expect repair(book.plan()).exit_code <= 1
    }
  })
}

// The model ranks repairs one by one, so its books have to be short.
type FewSteps = List<model.Step> where it.size <= 6

test "a repair matches the best that a simple model finds" (
  steps: FewSteps,
  multiple: model.Multiple,
) with scenarios {
  book = model.gather_mendable(steps, multiple)
  with_tool(() => {
    outcome = repair(book.plan())
    expect (outcome.exit_code, outcome.stdout, outcome.stderr) == book.repair()
  })
}

type Opening = List<model.Step> where it.size <= 3
type FewBlanks = Int where 0 <= it <= 3

// Few generated books end with an insert that has to be on one side, so these are made to.
test "a repair of a plan with a closing insert matches the model" (
  opening: Opening,
  marks: model.Marks,
  blanks: FewBlanks,
  multiple: model.Multiple,
) with scenarios {
  endings: List<List<model.Step>> = [
    [:insert(marks)],
    [:take_half(:duel, true), :insert_half(:duel, false)],
    [:insert_half(:duel, true), :insert_half(:duel, false)],
  ]

  with_tool(() => {
    for ending in endings {
      steps = opening + ending + List.filled(blanks, model.Step.insert_blank)
      book = model.gather_mendable(steps, multiple)
      outcome = repair(book.plan())
      expect (outcome.exit_code, outcome.stdout, outcome.stderr) == book.repair()
    }
  })
}

fn without_plain_blanks(plan: Str) -> List<Str> { plan.lines().filter(line => line != "blank") }

test "a repair changes only blanks, agrees with the checker and is final" (
  steps: List<model.Step>,
  multiple: model.Multiple,
) with scenarios {
  plan = model.gather_mendable(steps + [:insert_blank], multiple).plan()
  with_tool(() => {
    outcome = repair(plan)
    expect without_plain_blanks(outcome.stdout) == without_plain_blanks(plan)

    checked = check(outcome.stdout)
    closing_line = checked.stdout.lines().last() else panic("the repaired plan is accepted")
    expect outcome.stderr.lines().last() == closing_line and outcome.exit_code == checked.exit_code
    expect not checked.stdout.contains("Page count")
    expect repair(outcome.stdout) == repaired(outcome.stdout, [closing_line], outcome.exit_code)
  })
}
