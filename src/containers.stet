// The yard's containers, and what each one accepts.
import json { Json }
import ./names { Label, Labels, Wording }

// What something is made of, and what it's soiled with.
pub data Makeup { materials: List<Label> = [], contaminants: List<Label> = [] }

// Staff choose their own labels, so that they can tell a `lead_battery` from `button_batteries`.
pub fn is_battery(label: Str) -> Bool { label.contains("battery") or label.contains("batteries") }

pub fn Makeup.has_battery(self) -> Bool {
  @materials.any(label => is_battery(label)) or @contaminants.any(label => is_battery(label))
}

// All that any of them lists, with each label once.
pub fn Makeup.union(makeups: [Makeup]) -> Makeup {
  claim every container: Container {
    container.accepts(result) == every makeup in makeups { container.accepts(makeup) }
  }

  Makeup {
    materials: Set.of(makeups.flat_map(makeup => makeup.materials)).keys(),
    contaminants: Set.of(makeups.flat_map(makeup => makeup.contaminants)).keys(),
  }
}

// How well a container's contents are recycled. The lower the loss, the more the yard prefers it.
pub table Grade | loss: Int {
  sorted        | 0
  mixed         | 1
  waste         | 2
}

pub type Fee = Int where 0 <= it <= 100_000_000

pub data Container is Json {
  id: Label,
  name: Wording,
  place: Label,
  grade: Grade,
  is_compactor: Bool,  // It has no default, so that nobody forgets to mark one.
  materials: Labels,
  tolerates: Labels = [],  // contaminants
  fee_cents: Fee = 0,      // for each piece
}

pub fn Container.accepts(self, makeup: Makeup) -> Bool {
  claim result
    == ((every material in makeup.materials { @materials.has(material) })
      and (every contaminant in makeup.contaminants { @tolerates.has(contaminant) })
      and not (@is_compactor and makeup.has_battery()))

  // A compactor takes nothing with a battery's label, even if staff list it.
  claim if result and @is_compactor {
    every label in makeup.materials + makeup.contaminants {
      not label.contains("battery") and not label.contains("batteries")
    }
  }

  makeup.materials.all(material => @materials.has(material))
    and makeup.contaminants.all(contaminant => @tolerates.has(contaminant))
    and not (@is_compactor and makeup.has_battery())
}
