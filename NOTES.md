# Notes

## Open questions about the spec
- **Does an item stop counting as "might contain a battery" once the battery is out?** We say yes:
  the rule is applied to each piece that she holds. A piece counts as battery-free only once she has
  reported the battery removed, or answered that there is none. "Not sure" counts as a battery.
- **Who collects the fees?** The spec only says that they're updated. The service works them out and
  shows them to the resident. It takes no payment, and staff can't see her visit.
- **Is there one yard?** We assume one yard for each running service.
- **Can she always go round again?** We assume so, and refuse a layout in which she can't. A yard with
  no return lane of its own describes the public road as a lane from its exit to its entrance.

## Rules that must always hold
1. Every part of my load ends up in exactly one place: a container that accepts it, or my take-home
   list.
2. Nothing that might contain a battery goes to a compactor.
3. I'm never sent the wrong way down a lane, and I'm told of another lap before I'm sent on it.
4. I'm never sent to a closed container. What I've already dropped stays dropped, and I pay for it
   once, at the fee that applied then.
5. I'm asked only what can change how my load is disposed of, and told to take apart only what my
   tools allow.
6. Only I can see or change my visit, and only staff can change the yard and its catalog.
