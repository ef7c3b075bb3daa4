// One part of an item in a resident's load, and what's known about it.
part reported_battery

import ./catalog { Choice, Description, Part, Question, Removal }
import ./containers { Container, Fee }
import ./names { Label, Wording }

// What the resident has reported. `stuck` means that she tried to take the part off and couldn't.
pub type Joint = attached | removed | stuck

// Where a piece went, and its fee at that time. The yard may change afterward.
pub data Drop { container: Label, container_name: Wording, is_compactor: Bool, fee_cents: Fee }

pub data LoadedPart {
  described: Part,
  holder: Size?,                      // The position of the part that it's attached to, or was.
  answers: Map<Text, Label> = Map(),  // A choice's id or "unsure", by the question's id.
  joint: Joint = :attached,
  drop: Drop? = none,
  has_battery_warning: Bool = false,  // Staff have since found that the item may hold a battery.

  // What we remember of a battery that her answers no longer tell of. See reported_battery.stet.
  had_reported_battery: Bool = false,  // She had reported one before a correction or a split.
  doubted: List<Label> = [],           // She reported one by these questions, and is now unsure.

  // It's none unless the latest description differs, and `some(none)` if that has no removal.
  corrected_removal: Removal?? = none,
}

// Whether it's the main part of a piece, and isn't held by another part.
pub fn LoadedPart.is_loose(self) -> Bool { @holder is none or @joint is :removed }

// Returns none if she hasn't answered, or isn't sure.
pub fn LoadedPart.chosen(self, question: Question) -> read Choice? {
  answer = try @answers.get(question.id)
  question.choices.first_where(choice => choice.id == answer)
}

pub fn LoadedPart.is_missing(self) -> Bool {
  // Only her own word makes a part missing.
  claim if result {
    any question in @described.questions {
      any choice in question.choices {
        choice.is_missing and @answers.get(question.id) == choice.id
      }
    }
  }

  @described.questions.any(question => @chosen(question)?.is_missing == true)
}

// Replaces any earlier answer. If that told us of a battery, being unsure doesn't take it back.
pub fn LoadedPart.record(edit self, question_id: Label, answer: Label) {
  claim if answer == catalog.unsure and not @described.has_choice(catalog.unsure) {
    if (old self).has_reported_battery() { @has_reported_battery() }
  }

  claim if answer != catalog.unsure and @is_missing() {
    any asked in @described.questions { asked.id == question_id and asked.asks_if_present() }
  }

  @update_doubts(question_id, answer)
  if answer != catalog.unsure { @mark_found() }
  @answers[question_id] = answer
}

// Forgets any answer that it's missing, since she has now found it.
pub fn LoadedPart.mark_found(edit self) {
  missing = @described.questions.filter(question => @chosen(question)?.is_missing == true)
  @answers.retain((id, _) => not missing.any(question => question.id == id))
}

// The same part of an item that's split off, which she's asked about afresh. That doesn't take back
// a battery that she has reported, or the answers on which a part was dropped.
pub fn LoadedPart.split_off(self) -> LoadedPart {
  // Forgetting her answers never lets it go anywhere new, or hides a battery.
  claim every container: Container {
    if result.fits(container) { @fits(container) }
  }

  claim if @has_reported_battery() { result.has_reported_battery() }

  if @drop is none { @without_answers() } else { self }
}

// This newly described part, with all that outlasts the correction of what it `was`.
pub fn LoadedPart.replacing(self, was: LoadedPart) -> LoadedPart {
  var part = copy self
  if was.joint is :removed and @described.has_id_and_holder_of(was.described) {
    part.joint = :removed
  }

  part.inherit_battery_report(was)
  part
}

// Whether the question could still be put to her.
pub fn LoadedPart.is_open(self, question: Question) -> Bool {
  @drop is none and not @answers.has(question.id) and not @is_missing()
}

// She can always correct a report that she has made, even if staff now say that it doesn't come
// off.
pub fn LoadedPart.takes_joint_report(self) -> Bool {
  @removal() is not none or @described.removal is not none or @joint is not :attached
}

// How she's told to take it off.
pub fn LoadedPart.removal(self) -> read Removal? { @corrected_removal else @described.removal }

// Takes up the removal in the latest description, for as long as that still has this part.
pub fn LoadedPart.follow_removal(edit self, latest: Description) {
  @corrected_removal = match latest.parts.first_where(
    part => part.has_id_and_holder_of(@described)
  ) {
    some(part) if part.removal != @described.removal => some(part.removal)
    else => none
  }
}

// Whether we may suggest that she takes it off.
pub fn LoadedPart.can_remove(self, tools: [Label]) -> Bool {
  claim if result {
    @removal() is some(removal) and every tool in removal.tools { tools.has(tool) }
  }

  removal = @removal() else return false
  @joint is :attached and not @is_missing() and removal.tools.all(tool => tools.has(tool))
}

// Whether the container accepts every answer to the question that could still be true.
pub fn LoadedPart.settles(self, question: Question, container: Container) -> Bool {
  if @chosen(question) is some(choice) { return container.accepts(choice.makeup()) }
  question.choices.all(choice => container.accepts(choice.makeup()))
}

pub fn LoadedPart.fits_apart_from_questions(self, container: Container) -> Bool {
  container.accepts(@described.makeup()) and not (container.is_compactor and @has_battery_warning)
}

// Whether the container accepts this part, whatever the truth is about what she hasn't told us.
pub fn LoadedPart.fits(self, container: Container) -> Bool {
  claim if result and container.is_compactor { not @might_have_battery() }

  // Nothing is assumed in her favor: a choice is ruled out only by her picking another.
  claim if result and not @is_missing() {
    container.accepts(@described.makeup()) and every question in @described.questions {
      every choice in question.choices {
        container.accepts(choice.makeup()) or any other in question.choices {
          other != choice and @answers.get(question.id) == other.id
        }
      }
    }
  }

  // Nor is it refused without a reason, such as an answer that she gave or hasn't ruled out.
  claim result
    or not container.accepts(@described.makeup())
    or (container.is_compactor and @has_battery_warning)
    or any question in @described.questions {
      any choice in question.choices {
        not container.accepts(choice.makeup())
          and (@answers.get(question.id) == choice.id
            or every other in question.choices { @answers.get(question.id) != other.id })
      }
    }

  claim if @is_missing() { result }

  @is_missing()
    or (@fits_apart_from_questions(container)
      and @described.questions.all(question => @settles(question, container)))
}

pub fn LoadedPart.might_have_battery(self) -> Bool {
  // What staff's corrections are searched for covers every battery that she could have.
  claim if result { @has_battery_warning or @described.mentions_battery() }

  not @is_missing()
    and (@has_battery_warning
      or @described.makeup().has_battery()
      or @described.questions.any(question => match @chosen(question) {
        some(choice) => choice.makeup().has_battery()
        none => question.choices.any(choice => choice.makeup().has_battery())
      }))
}
