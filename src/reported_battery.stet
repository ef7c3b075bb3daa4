// When a resident counts as having reported a battery in a part. She has the item in her hands, so
// her report outranks the catalog. This file has the whole rule, and no other uses a part's
// `doubted` or `had_reported_battery`.
//
// A part that she says is missing has no battery. In any other, she has reported one if:
// 1. The part is a battery, and she has tried to take it off. `attached` takes that back.
// 2. She has given a definite answer about a part that's a battery, or one that adds a battery to
//    the part. Another definite answer to that question replaces it.
// 3. She gave such an answer, and has since changed it to "unsure". The question is then `doubted`,
//    until she gives it a definite answer.
// 4. She had reported one at the last correction or split that made us forget her answers, so the
//    part `had_reported_battery`. No answer clears that. It counts if the part is a battery, and
//    otherwise while a question that could add one has no definite answer.
part of loaded_part

pub fn LoadedPart.has_reported_battery(self) -> Bool {
  // It's then kept from every compactor.
  claim if result { @might_have_battery() }

  // All that she says of a battery counts, unless it's that she isn't sure or that there's none.
  claim if @described.is_battery() and not @is_missing() and not result {
    @joint is :attached and every question in @described.questions { @chosen(question) is none }
  }

  (@joint_tells_of_battery() and not @is_missing()) or @words_tell_of_battery()
}

// This is case 1.
fn LoadedPart.joint_tells_of_battery(self) -> Bool {
  @joint is not :attached and @described.is_battery()
}

// These are cases 2 to 4.
fn LoadedPart.words_tell_of_battery(self) -> Bool {
  not @is_missing()
    and ((@had_reported_battery and @described.is_battery())
      or @described.questions.any(question => @answer_tells_of_battery(question)))
}

// If there's no definite answer to the question, an earlier one may have told of a battery.
fn LoadedPart.answer_tells_of_battery(self, question: Question) -> Bool {
  is_battery = @described.is_battery()
  match @chosen(question) {
    some(choice) => not choice.is_missing and (is_battery or choice.makeup().has_battery())
    none => (@had_reported_battery or @doubted.has(question.id))
      and (is_battery or question.choices.any(choice => choice.makeup().has_battery()))
  }
}

// Starts or ends case 3. It has to be called while the answer that's being replaced is still there.
fn LoadedPart.update_doubts(edit self, question_id: Label, new_answer: Label) {
  is_doubted = new_answer == catalog.unsure and @described.questions.any(asked => {
    asked.id == question_id and @answer_tells_of_battery(asked)
  })

  @doubted.retain(id => id != question_id)
  if is_doubted { @doubted.push(question_id) }
}

// Starts case 4 for a split.
fn LoadedPart.without_answers(self) -> LoadedPart {
  LoadedPart { ..self, answers: Map(), doubted: [], had_reported_battery: @has_reported_battery() }
}

// Starts case 4 for a correction of the part that this `was`. If the joint still tells of a
// battery, only her words are remembered, so that `attached` takes back as much as it did before.
fn LoadedPart.inherit_battery_report(edit self, was: LoadedPart) {
  @had_reported_battery = if @joint_tells_of_battery() {
    was.words_tell_of_battery()
  } else {
    was.has_reported_battery()
  }
}
