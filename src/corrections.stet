// How an item in a load follows staff's corrections to its description. It takes the new parts if
// it can, and otherwise keeps its old ones and is treated with more care.
part of item

// The item as it should be treated now that staff have found this.
pub fn Item.revised(take self, found: Findings) -> Item {
  // What has been dropped stays where it is.
  claim if (old self).has_drops() { drop_rules.has_drops_of(result, old self) }

  // Nothing that staff have found is overlooked, and nothing else is suspected.
  claim result.kind == old @kind and catalog_terms.is_up_to_date(result, found)

  // No battery that she has told us of is lost, whatever staff have made of it.
  claim result.has_batteries_reported_in(old self)

  // What she has taken off stays off, for as long as it's described with its id and holder.
  claim result.has_parts_removed_in(old self, found.description)

  // It only comes apart as staff now say, even if it keeps its old parts.
  claim result.has_removals_of(found.description)

  // Until she starts to drop it, it has the catalog's parts, unless she has seen a battery.
  claim if not (old self).has_drops() {
    not result.has_drops()
      and result.quantity == old @quantity
      and result.battery_alerts == found.battery_alerts
      and (result.parts.map(part => part.described) == found.description.parts
        or (result.parts.map(part => part.described) == (old @parts).map(part => part.described)
          and result.parts.any(part => part.has_reported_battery())))
  }

  claim if (old self).is_joined_as_described() { result.is_joined_as_described() }

  // What she has said is only carried over to a part with the very same description, except that
  // one with the same id and holder may stay removed.
  claim every part in result.parts {
    (part.answers.is_empty() and part.joint is :attached) or any was in old @parts {
      was.joint == part.joint
        and ((was.described == part.described and was.answers == part.answers)
          or (share_id_and_holder(part.described, was.described)
            and part.joint is :removed
            and part.answers.is_empty()))
    }
  }

  if @keeps_old_parts(found.description) { @with_old_parts(found) } else { @with_new_parts(found) }
}

// A correction can't undo a drop. Nor can it talk her out of a battery, since she has the item in
// her hands.
fn Item.keeps_old_parts(self, latest: Description) -> Bool {
  @has_drops() or @parts.any(part => {
    part.has_reported_battery() and not latest.still_has_battery_in(part.described)
  })
}

// Its parts can't be changed, but what's still in the car can be kept out of the wrong containers,
// and taken apart as staff now say.
fn Item.with_old_parts(take self, found: Findings) -> Item {
  claim catalog_terms.is_up_to_date(result, found) and result.has_removals_of(found.description)
  claim result.has_batteries_reported_in(old self)

  (latest, own) = (found.description, @described_parts())

  // The count stops at her first drop, so that any later alert leaves its warning for good.
  if not @has_drops() { @battery_alerts = found.battery_alerts }
  has_new_battery = found.battery_alerts > @battery_alerts or latest.has_new_battery(own)

  // The suspicion and the removals are worked out afresh, but a warning is only ever added.
  @suspected = latest.changes_since(own)
  for edit part in @parts {
    if has_new_battery and part.drop is none { part.has_battery_warning = true }
    part.follow_removal(latest)
  }

  self
}

// What she has said still holds for the parts whose description is the same. Of the others, we only
// remember that she has taken one off or reported a battery.
fn Item.with_new_parts(self, found: Findings) -> Item {
  claim @keeps_old_parts(found.description) or result.has_batteries_reported_in(self)

  fresh = Item(@kind, found.description, @quantity)
  parts = fresh.parts.map(part => {
    was = @parts[@position_of(part.described.id) else return part]
    if was.described == part.described {
      LoadedPart {
        ..was,
        holder: part.holder,
        drop: none,
        has_battery_warning: false,
        corrected_removal: none,
      }
    } else {
      part.replacing(was)
    }
  })

  Item { ..fresh, parts, battery_alerts: found.battery_alerts }
}

// Each battery that she had reported still counts as reported, in the same part on the same holder.
// A request reaches the part that `position_of` finds.
pub spec fn Item.has_batteries_reported_in(self, earlier: Item) -> Bool {
  every at, was in earlier.parts {
    if was.has_reported_battery() and earlier.position_of(was.described.id) == at {
      any part in @parts {
        share_id_and_holder(part.described, was.described) and part.has_reported_battery()
      }
    }
  }
}

// The claims don't use `Part.has_id_and_holder_of`, since they'd share a slip in it.
spec fn share_id_and_holder(one: Part, other: Part) -> Bool {
  one.id == other.id and one.attached_to == other.attached_to
}

pub spec fn Item.has_parts_removed_in(self, earlier: Item, latest: Description) -> Bool {
  every at, was in earlier.parts {
    if was.joint is :removed
        and earlier.position_of(was.described.id) == at
        and latest.parts.any(described => share_id_and_holder(described, was.described)) {
      any part in @parts {
        share_id_and_holder(part.described, was.described) and part.joint is :removed
      }
    }
  }
}

// A part that's no longer described with its id and holder comes off as her own copy says.
pub spec fn Item.has_removals_of(self, latest: Description) -> Bool {
  every part in @parts {
    if latest.parts.any(described => share_id_and_holder(described, part.described)) {
      any described in latest.parts {
        share_id_and_holder(described, part.described) and part.removal() == described.removal
      }
    } else {
      part.removal() == part.described.removal
    }
  }
}
