// Chooses the questions that are worth a resident's time.
//
// An item is solved twice: with what's known, and as if each open question had its most favorable
// answer. If the second is no better, no answer can help. Otherwise we give up hope in one question
// at a time, and ask those that the better outcome can't do without. If she then answers
// unfavorably, other questions may start to matter, and they're asked in their turn.
import ./catalog { Question }
import ./containers { Container }
import ./item { Item }
import ./loaded_part { LoadedPart }
import ./names { Label }
import ./separations { Fit, Solution }

// A question, by its part's position in the item and its own in the part.
pub data Asked { part: Size, question: Size }

// `known` is the best solution without any more answers.
pub fn worth_asking(
  item: Item,
  tools: [Label],
  containers: [Container],
  known: Solution,
) -> List<Asked> {
  needed = needed_answers(item, tools, containers, known)

  // Before she's asked about a part, or told to take it off, find out if it's there at all.
  var asked = List<Asked>()
  for at, part in item.parts {
    wanted = needed.filter(each => each.part == at)
    presence = part.described.questions.find_where(question => {
      question.asks_if_present() and part.is_open(question)
    })

    if presence is some(question)
        and part.joint is not :removed
        and (known.separations.has(at) or not wanted.is_empty()) {
      asked.push(Asked { part: at, question })
    }

    for each in wanted { asked.push_unique(each) }
  }

  asked
}

fn needed_answers(
  item: Item,
  tools: [Label],
  containers: [Container],
  known: Solution,
) -> List<Asked> {
  var outlooks = item.parts.map(part => Outlook(part, containers))
  var fits = outlooks.map(outlook => outlook.fits())
  best = separations.solve(item, tools, containers, fits).cost
  var needed = List<Asked>()
  if best == known.cost { return needed }

  for part, edit outlook in outlooks {
    for question in 0..outlook.questions.size {
      if not outlook.questions[question].is_hoped_for { continue }
      outlook.questions[question].is_hoped_for = false
      fits[part] = outlook.fits()
      if separations.solve(item, tools, containers, fits).cost == best { continue }

      outlook.questions[question].is_hoped_for = true
      fits[part] = outlook.fits()
      needed.push(Asked { part, question })
    }
  }

  needed
}

// Which containers a question lets its part go in, as it stands and with a favorable answer.
data Prospect {
  known: List<Bool>,
  at_best: List<Bool>,
  may_find_part_missing: Bool,
  is_hoped_for: Bool,
}

// `own` is which containers accept what the part is made of, apart from its questions.
data Outlook { own: List<Bool>, questions: List<Prospect> }

fn Outlook.new(part: LoadedPart, containers: [Container]) -> Outlook {
  if part.is_missing() {
    return Outlook { own: List.filled(containers.size, true), questions: [] }
  }

  Outlook {
    own: containers.map(container => part.fits_apart_from_questions(container)),
    questions: part.described.questions.map(question => Prospect {
      known: containers.map(container => part.settles(question, container)),
      at_best: containers.map(container => accepts_some_answer(container, question)),
      may_find_part_missing: question.asks_if_present() and part.joint is not :removed,
      is_hoped_for: part.is_open(question),
    }),
  }
}

fn accepts_some_answer(container: Container, question: Question) -> Bool {
  question.choices.any(choice => not choice.is_missing and container.accepts(choice.makeup()))
}

fn Outlook.fits(self) -> List<Fit> {
  may_be_missing = @questions.any(each => each.is_hoped_for and each.may_find_part_missing)
  List.filled_by(@own.size, at => {
    is_accepted = @own[at]
      and @questions.all(each => if each.is_hoped_for { each.at_best[at] } else { each.known[at] })
    if is_accepted { :yes } else if may_be_missing { :if_missing } else { :no }
  })
}
