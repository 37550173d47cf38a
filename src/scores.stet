// What's printed for a class's sheets.
import printf
import ./calls { Calls }
import ./marking { Reason }
import ./verdict { Outcome, Verdict }
import ./wording

// One trainee's sheet, with the calls for each exercise in the key.
pub data Sheet { name: Text, exercises: List<Calls> }

fn score(key: [Verdict], sheet: Sheet) -> Int {
  List.filled_by(key.size, index => marking.points(key[index], sheet.exercises[index])).sum()
}

pub fn report(key: [Verdict], sheets: [Sheet]) -> Text {
  boats = key.sum(answer => answer.outcomes.size)
  var text = "", mistakes = List<Reason>()
  for sheet in sheets {
    // A trainee may have named the file, so its name mustn't be able to forge a line.
    text.add("{printf.replace_control_chars(sheet.name)}: {score(key, sheet)} of {boats}\n")
    for index, answer in key {
      for lane in marking.lanes(answer) {
        reason = marking.mistake(answer, sheet.exercises[index], lane) else continue
        mistakes.push(reason)

        // A blank isn't listed, so that the trainee can still try it.
        written = sheet.exercises[index].get(lane) else continue
        outcome = answer.outcome_in(lane) else panic("the lane has a boat")
        mark = wording.mark(answer, outcome)
        text.add(
          "  exercise {index + 1}, lane {lane}: {written.text} should be {mark} ({reason})\n"
        )
      }
    }
  }

  totals = Reason.all.map(reason => "{mistakes.count(other => other == reason)} {reason}")
  text + "Mistakes: {totals.join(", ")}\n"
}

pub proof fn a_copied_mark_is_right(answer: Verdict, outcome: Outcome) {
  require if outcome is :finisher(finish) { 1 <= finish.standing.place <= 20 }
  claim calls.parse_call(wording.mark(answer, outcome)) is some(call)
    and marking.is_right(answer, outcome, call)
}
