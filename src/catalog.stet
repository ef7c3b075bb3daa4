// How staff describe a kind of item: as parts that are attached to each other, with questions
// about each part's material and contamination.
import json { Json }
import ./catalog_terms
import ./containers { Container, Makeup }
import ./names { check_distinct, check_field, Label, Labels, Wording }

// A resident may give this answer to any question, so no choice may have it as its id.
pub const unsure = "unsure"

// An answer that adds to its part's makeup, or says that this item doesn't have the part.
pub data Choice is Json {
  id: Label,
  text: Wording,
  materials: Labels = [],
  contaminants: Labels = [],
  is_missing: Bool = false,
}

pub type Choices = List<Choice> where 2 <= it.size <= 10, "must have 2 to 10 choices"
pub data Question is Json { id: Label, text: Wording, choices: Choices }

// It takes all of the tools. With none, the part comes off by hand.
pub data Removal is Json { how: Wording, tools: Labels = [] }

pub type Questions = List<Question> where it.size <= 6, "must have at most 6 questions"

pub data Part is Json {
  id: Label,
  name: Wording,
  materials: Labels = [],
  contaminants: Labels = [],
  attached_to: Label?,  // An earlier part. Only the first has none.
  removal: Removal?,    // A part that has none can't be taken off.
  questions: Questions = [],
}

pub type Parts = List<Part> where 1 <= it.size <= 24, "must have 1 to 24 parts"
pub data Description is Json { name: Wording, parts: Parts }

pub fn Part.makeup(self) -> Makeup {
  Makeup { materials: @materials, contaminants: @contaminants }
}

pub fn Choice.makeup(self) -> Makeup {
  Makeup { materials: @materials, contaminants: @contaminants }
}

// All that it lists, in any choice too.
fn Part.possible_makeup(self) -> Makeup {
  claim every container: Container {
    container.accepts(result) == catalog_terms.takes_part(container, self)
  }

  Makeup.union(@questions.map(question => question.possible_makeup()) + [@makeup()])
}

fn Question.possible_makeup(self) -> Makeup {
  claim every container: Container {
    container.accepts(result) == every choice in @choices { container.accepts(choice.makeup()) }
  }

  Makeup.union(@choices.map(choice => choice.makeup()))
}

// A part is the same one from one description to the next if it has the same id, and is attached
// to the same part.
pub fn Part.has_id_and_holder_of(self, other: Part) -> Bool {
  @id == other.id and @attached_to == other.attached_to
}

// Whether the two differ in nothing but their wording and their removal.
pub fn Part.is_like(self, other: Part) -> Bool {
  @has_id_and_holder_of(other)
    and @materials == other.materials
    and @contaminants == other.contaminants
    and @questions.size == other.questions.size
    and every at, question in @questions { question.is_like(other.questions[at]) }
}

fn Question.is_like(self, other: Question) -> Bool {
  @id == other.id and @choices.size == other.choices.size and every at, choice in @choices {
    other.choices[at] == Choice { ..choice, text: other.choices[at].text }
  }
}

pub spec fn Part.has_choice(self, id: Str) -> Bool {
  any question in @questions {
    any choice in question.choices { choice.id == id }
  }
}

// Whether it's a battery whatever the answers are, if it's there at all.
pub fn Part.is_battery(self) -> Bool {
  @makeup().has_battery() or @questions.any(question => {
    question.choices.any(choice => choice.makeup().has_battery())
      and question.choices.all(choice => choice.is_missing or choice.makeup().has_battery())
  })
}

pub fn Part.mentions_battery(self) -> Bool {
  @makeup().has_battery()
    or @questions.any(question => question.choices.any(choice => choice.makeup().has_battery()))
}

// Whether a part that mentions a battery has been added or changed since the `earlier` parts.
pub fn Description.has_new_battery(self, earlier: [Part]) -> Bool {
  // The rule on the catalog calls this too, so it needs a claim of its own.
  claim result or every part in @parts {
    if part.mentions_battery() {
      any known in earlier { known == part }
    }
  }

  @parts.any(part => part.mentions_battery() and not earlier.has(part))
}

// All that's listed in the parts that have been added or changed since the `earlier` ones.
pub fn Description.changes_since(self, earlier: [Part]) -> Makeup {
  claim every container: Container {
    container.accepts(result) == catalog_terms.takes_changed_parts(container, earlier, self)
  }

  changed = @parts.filter(part => not earlier.any(known => known.is_like(part)))
  Makeup.union(changed.map(part => part.possible_makeup()))
}

// Whether it has a part that mentions a battery, with the `earlier` part's id and holder.
pub fn Description.still_has_battery_in(self, earlier: Part) -> Bool {
  @parts.any(part => part.has_id_and_holder_of(earlier) and part.mentions_battery())
}

// What staff know of a kind of item. `battery_alerts` counts the corrections that have had a new
// battery, including those that were later replaced.
pub data Findings { description: Description, battery_alerts: Int = 0 }

pub fn Question.asks_if_present(self) -> Bool { @choices.any(choice => choice.is_missing) }

// Each label is compared with every container's at each request, so this bounds a guide's time.
const max_labels = 500

fn Part.label_count(self) -> Int {
  in_choices = @questions.sum(question => {
    question.choices.sum(choice => choice.materials.size + choice.contaminants.size)
  })

  @materials.size + @contaminants.size + in_choices
}

// Fails with a 400 that names the first mistake.
pub fn Description.validate(self) {
  check_distinct(@parts.map(part => part.id), "parts")
  check_field(
    @parts.sum(part => part.label_count()) <= max_labels,
    "parts",
    "can list at most {max_labels} materials and contaminants in all",
  )
  for at, part in @parts {
    field = "parts[{at}]"
    if at == 0 {
      is_free = part.attached_to is none and part.removal is none
      check_field(is_free, field, "is the main part, so it isn't attached to anything")
    } else {
      has_holder = @parts[..at].any(earlier => some(earlier.id) == part.attached_to)
      check_field(has_holder, "{field}.attached_to", "has to be an earlier part")
    }

    part.validate_questions("{field}.questions")

    // Every container would accept a part that's made of nothing.
    check_field(part.always_has_material(), field, "needs a material, whatever the answers are")

    if part.questions.any(question => question.asks_if_present()) {
      is_leaf = at > 0 and not @parts.any(other => other.attached_to == some(part.id))
      check_field(is_leaf, field, "may be missing, so it can't be the main part or hold another")
    }
  }
}

fn Part.validate_questions(self, field: Str) {
  check_distinct(@questions.map(question => question.id), field)
  presence_questions = @questions.count(question => question.asks_if_present())
  check_field(presence_questions <= 1, field, "can ask only once whether the part is missing")
  for at, question in @questions { question.validate("{field}[{at}].choices") }
}

fn Question.validate(self, field: Str) {
  check_distinct(@choices.map(choice => choice.id), field)
  can_be_present = @choices.any(choice => not choice.is_missing)
  check_field(can_be_present, field, "needs a choice in which the part is there")
  for at, choice in @choices {
    check_field(choice.id != unsure, "{field}[{at}].id", "is reserved")
    is_clear = not choice.is_missing or choice.makeup() == Makeup {}
    check_field(is_clear, "{field}[{at}]", "says that the part is missing, so it can't describe it")
  }
}

fn Part.always_has_material(self) -> Bool {
  not @materials.is_empty() or @questions.any(question => {
    question.choices.all(choice => choice.is_missing or not choice.materials.is_empty())
  })
}
