// What the catalog's latest description asks of an item in a load. The rules on drops and the
// claims judge by these terms, so the code that follows a correction mustn't call them.
import ./catalog { Description, Findings, Part }
import ./containers { Container }
import ./item { Item }
import ./loaded_part { LoadedPart }
import ./state { State }
import ./visit { Visit }

// Whether the item's own copy of its description has every battery that staff have found.
pub fn knows_batteries(item: Item, found: Findings) -> Bool {
  item.battery_alerts >= found.battery_alerts and found.description.parts.all(described => {
    not described.mentions_battery() or item.parts.any(part => part.described == described)
  })
}

// If it doesn't, what's still in the car has to be under a warning. Until the first drop its count
// is exactly the catalog's, so that any later alert is noticed. What it's suspected of rules out
// just the containers that the changed parts do.
pub spec fn is_up_to_date(item: Item, found: Findings) -> Bool {
  (item.has_drops() or item.battery_alerts == found.battery_alerts)
    and (knows_batteries(item, found)
      or every part in item.parts { part.drop is not none or part.has_battery_warning })
    and every container: Container {
      container.accepts(item.suspected) == may_take(container, item, found)
    }
}

// Whether the container accepts all that's listed in each part of the latest description that her
// own copy lacks, or has otherwise.
pub fn takes_changed_parts(container: Container, own: [Part], latest: Description) -> Bool {
  latest.parts.all(part => own.any(known => known.is_like(part)) or takes_part(container, part))
}

pub fn takes_part(container: Container, part: Part) -> Bool {
  container.accepts(part.makeup()) and part.questions.all(question => {
    question.choices.all(choice => container.accepts(choice.makeup()))
  })
}

pub fn may_take(container: Container, item: Item, found: Findings?) -> Bool {
  takes_changed_parts(container, item.described_parts(), (found else return true).description)
}

// A part that she has said is missing isn't really crushed.
pub fn may_crush(item: Item, part: LoadedPart, found: Findings?) -> Bool {
  part.is_missing() or knows_batteries(item, found else return true)
}

// Until she finishes, each item is up to date with what staff know of its kind.
pub spec fn follows_catalog(state: State, visit: Visit) -> Bool {
  opaque
  visit.stage is not :unloading or every _, item in visit.items {
    if state.findings(item.kind) is some(found) { is_up_to_date(item, found) }
  }
}
