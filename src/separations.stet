// Finds the best way to take one item apart.
//
// Each part is given a destination, which is a container or home, and it has to be taken off if its
// holder's is different. The parts form a tree, so the best choice is found exactly, from the
// leaves up, in time that's proportional to parts times containers.
import ./containers { Container }
import ./item { Item }
import ./names { Label }

// Recycling comes first, then the resident's money, and then her effort. `loss` adds up the parts'
// grades.
pub data Cost { loss: Int = 0, cents: Int = 0, separations: Int = 0 }
pub Cost is Ordered

const loss_at_home = 3  // This is worse than any container's grade.

fn Cost.plus(self, other: Cost) -> Cost {
  Cost {
    loss: @loss + other.loss,
    cents: @cents + other.cents,
    separations: @separations + other.separations,
  }
}

// Whether a part may go in a container. With `if_missing`, it may only be left on its holder, in
// the hope that it isn't there.
pub type Fit = no | if_missing | yes

// A row for each part, with a column for each container.
pub type Fits = List<List<Fit>>

// What's safe, whatever the truth is about the questions that she hasn't answered.
pub fn known_fits(item: Item, containers: [Container]) -> Fits {
  item.parts.map(part => containers.map(container => if part.fits(container) {
    Fit.yes
  } else {
    :no
  }))
}

// `separations` has the positions of the parts to take off.
pub data Solution { cost: Cost, separations: List<Size> }

// The best destination for a part that's the main part of a piece. `containers.size` is home.
data Best { cost: Cost, destination: Size }

pub fn solve(item: Item, tools: [Label], containers: [Container], fits: Fits) -> Solution {
  claim every at in result.separations {
    at < item.parts.size and item.parts[at].drop is none and item.parts[at].can_remove(tools)
  }

  // `costs[at][destination]` is the cost of a part and all that it holds, apart from its own
  // piece's fee, or none if it can't go there.
  var costs = fits.map(row => own_costs(containers, row))
  var alone = List.filled(item.parts.size, Best { cost: Cost {}, destination: containers.size })
  for at, part in reverse item.parts {
    alone[at] = best_alone(containers, fits[at], costs[at])
    if part.is_loose() { continue }
    holder = part.holder else panic("a part that isn't loose has a holder")
    taken_off = if part.can_remove(tools) {
      some(alone[at].cost.plus(one_separation))
    } else {
      none
    }

    for destination in 0..=containers.size {
      costs[holder][destination] =
        both(costs[holder][destination], cheaper(costs[at][destination], taken_off))
    }
  }

  var total = Cost {}
  var separations = List<Size>()
  var destinations = alone.map(best => best.destination)
  for at, part in item.parts {
    if part.drop is not none { continue }
    if part.holder is some(holder) and not part.is_loose() {
      left_on = costs[at][destinations[holder]]
      if part.can_remove(tools)
          and cheaper(left_on, alone[at].cost.plus(one_separation)) != left_on {
        separations.push(at)
      } else {
        destinations[at] = destinations[holder]
      }
    } else {
      total = total.plus(alone[at].cost)
    }
  }

  Solution { cost: total, separations }
}

const one_separation = Cost { separations: 1 }

fn own_costs(containers: [Container], fits: [Fit]) -> List<Cost?> {
  var costs = List<Cost?>()
  for at, container in containers {
    costs.push(if fits[at] is :no { none } else { Cost { loss: container.grade.loss } })
  }

  costs.push(Cost { loss: loss_at_home })
  costs
}

fn best_alone(containers: [Container], fits: [Fit], costs: [Cost?]) -> Best {
  at_home = costs[containers.size] else panic("anything can be taken home")
  var best = Best { cost: at_home, destination: containers.size }
  for destination, container in containers {
    if fits[destination] is :yes and costs[destination] is some(before_fee) {
      cost = before_fee.plus(Cost { cents: container.fee_cents })
      if cost < best.cost { best = Best { cost, destination } }
    }
  }

  best
}

fn both(first: Cost?, second: Cost?) -> Cost? { (try first).plus(try second) }

fn cheaper(first: Cost?, second: Cost?) -> Cost? {
  match (first, second) {
    (some(a), some(b)) => if b < a { b } else { a }
    else => first else second
  }
}
