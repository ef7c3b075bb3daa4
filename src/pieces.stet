// The pieces that an item comes apart into, and where each one goes.
import ./containers { Container }
import ./item { Item }
import ./loaded_part { Drop }

pub type Fate = dropped(Drop) | bound_for(Container) | take_home

// Parts that stay joined, by their positions in the item. The others are held by `main`.
pub data Piece { main: Size, parts: List<Size>, fate: Fate }

// Whether the container accepts all of the piece. `mains` is what `Item.main_parts` returned.
pub fn accepts_piece(container: Container, item: Item, mains: [Size], main: Size) -> Bool {
  require mains.size == item.parts.size
  claim result == every at, part in item.parts {
    if mains[at] == main { part.fits(container) }
  }

  for at, part in item.parts {
    if mains[at] == main and not part.fits(container) { return false }
  }

  true
}

// The yard prefers a better grade, and then a lower fee.
pub spec fn is_as_good(chosen: Container, other: Container) -> Bool {
  chosen.grade.loss < other.grade.loss
    or (chosen.grade.loss == other.grade.loss and chosen.fee_cents <= other.fee_cents)
}

// The containers that are equally good for a piece: those of the best grade that accepts it, and
// then of the lowest fee.
fn best_containers(
  item: Item,
  mains: [Size],
  main: Size,
  containers: [Container],
) -> List<Container> {
  require mains.size == item.parts.size
  claim every best in result {
    containers.has(best) and accepts_piece(best, item, mains, main)
  }

  claim every best in result {
    every other in containers {
      if accepts_piece(other, item, mains, main) { is_as_good(best, other) }
    }
  }

  claim if result.is_empty() {
    every container in containers { not accepts_piece(container, item, mains, main) }
  }

  accepting = containers.filter(container => accepts_piece(container, item, mains, main))
  best = accepting.min_by(container => (container.grade.loss, container.fee_cents)) else return []
  accepting.filter(
    container => container.grade == best.grade and container.fee_cents == best.fee_cents
  )
}

// For each piece that will be dropped, the containers that the route may choose from.
pub fn options(item: Item, separations: [Size], containers: [Container]) -> List<List<Container>> {
  mains = item.main_parts(separations)
  var found = List<List<Container>>()
  for main, part in item.parts {
    if mains[main] != main or part.drop is not none { continue }
    best = best_containers(item, mains, main, containers)
    if not best.is_empty() { found.push(best) }
  }

  found
}

// The piece is what she'll really hold: its main part is loose, and every other part is in it just
// if its holder is, and it hasn't been taken off and isn't to be.
pub spec fn is_whole(item: Item, separations: [Size], piece: Piece) -> Bool {
  piece.main < item.parts.size
    and every at, part in item.parts {
      piece.parts.has(at) == match part.holder {
        some(holder) if part.joint is not :removed and not separations.has(at) =>
          piece.parts.has(holder)
        else => at == piece.main
      }
    }
    and piece.parts.has(piece.main)
}

pub spec fn takes_all(container: Container, item: Item, piece: Piece) -> Bool {
  every at in piece.parts { at < item.parts.size and item.parts[at].fits(container) }
}

// A piece that's still in the car goes to the best container that takes it, and home only if none
// does.
pub spec fn has_best_fate(item: Item, piece: Piece, containers: [Container]) -> Bool {
  every other in containers {
    if takes_all(other, item, piece) {
      match piece.fate {
        :dropped(_) => true
        :bound_for(chosen) => is_as_good(chosen, other)
        :take_home => false
      }
    }
  }
}

// A piece counts as dropped just if each of its parts was.
pub spec fn has_true_drop(item: Item, piece: Piece) -> Bool {
  every at in piece.parts {
    at < item.parts.size and match piece.fate {
      :dropped(drop) => item.parts[at].drop == some(drop)
      else => item.parts[at].drop is none
    }
  }
}

// Decides where each piece goes. `stops` has the places on a route that was planned for `options`.
pub fn place(
  item: Item,
  separations: [Size],
  containers: [Container],
  stops: [Text],
) -> List<Piece> {
  // Every part is in exactly one piece.
  claim every at in 0..item.parts.size { result.count(piece => piece.parts.has(at)) == 1 }

  claim every piece in result { has_true_drop(item, piece) }
  claim every piece in result {
    if piece.fate is :bound_for(container) {
      containers.has(container) and takes_all(container, item, piece)
    }
  }

  claim every piece in result { is_whole(item, separations, piece) }
  claim every piece in result { has_best_fate(item, piece, containers) }

  // Nothing that might contain a battery is sent to a compactor.
  claim every piece in result {
    if piece.fate is :bound_for(container) and container.is_compactor {
      every at in piece.parts { not item.parts[at].might_have_battery() }
    }
  }

  mains = item.main_parts(separations)
  var pieces = List<Piece>()
  for main in 0..item.parts.size {
    invariant every at in 0..item.parts.size {
      pieces.count(piece => piece.parts.has(at)) == if mains[at] < main { 1 } else { 0 }
    }

    if mains[main] != main { continue }
    pieces.push(Piece {
      main,
      parts: members(mains, main),
      fate: fate(item, mains, main, containers, stops),
    })
  }

  pieces
}

// The positions of the parts in the piece whose main part is `main`.
pub fn members(mains: [Size], main: Size) -> List<Size> {
  claim every at in result { at < mains.size and mains[at] == main }
  claim every at in 0..mains.size {
    if mains[at] == main { result.has(at) }
  }

  var parts = List<Size>()
  for at, each in mains {
    if each == main { parts.push(at) }
  }

  parts
}

fn fate(item: Item, mains: [Size], main: Size, containers: [Container], stops: [Text]) -> Fate {
  require mains.size == item.parts.size and main < mains.size
  claim match result {
    :dropped(drop) => item.parts[main].drop == some(drop)
    :bound_for(container) => item.parts[main].drop is none
      and containers.has(container)
      and accepts_piece(container, item, mains, main)
      and every other in containers {
        if accepts_piece(other, item, mains, main) { is_as_good(container, other) }
      }
    // She takes home only what no container accepts.
    :take_home => item.parts[main].drop is none
      and every container in containers { not accepts_piece(container, item, mains, main) }
  }

  if item.parts[main].drop is some(drop) { return :dropped(drop) }
  best = best_containers(item, mains, main, containers)
  if best.is_empty() { return :take_home }
  for stop in stops {
    if best.first_where(container => container.place == stop) is some(container) {
      return :bound_for(container)
    }
  }

  panic("the route passes one of each piece's best containers")
}
