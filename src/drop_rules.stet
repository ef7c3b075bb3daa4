// The rules about drops that every change to a saved visit has to keep. State.rules applies them.
import ./item { Item }
import ./visit { Visit }

// Whether all that she had dropped is still in the same container, at the same fee.
pub fn keeps_drops(was: Visit, now: Visit) -> Bool {
  every number, item in was.items {
    not item.has_drops() or (now.items.get(number) is some(later) and has_drops_of(later, item))
  }
}

pub fn has_drops_of(later: Item, earlier: Item) -> Bool {
  later.kind == earlier.kind
    and later.quantity == earlier.quantity
    and later.parts.size == earlier.parts.size
    and every at, part in earlier.parts {
      later.parts[at].described == part.described
        and later.parts[at].holder == part.holder
        and (part.drop is none
          or (later.parts[at].drop == part.drop and later.parts[at].joint == part.joint))
    }
}

// A write first follows the catalog, and then records what she says.
pub proof fn keeps_drops_twice(first: Visit, second: Visit, third: Visit) {
  claim if keeps_drops(first, second) and keeps_drops(second, third) { keeps_drops(first, third) }
}
