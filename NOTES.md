# Notes

There are no open questions about the spec.

## Rules that must always hold
1. Every part of my load ends up in exactly one place: a container that accepts it, or my take-home
   list.
2. Nothing that might contain a battery goes to a compactor, even if staff only find the battery
   after I've listed my load. A battery that I've reported counts until I take that back, however
   unsure I later am.
3. I'm never sent the wrong way down a lane, and I'm told of another lap before I'm sent on it.
4. I'm never sent to a closed container. What I've already dropped stays dropped, and I pay for it
   once, at the fee that applied then.
5. I'm asked only what can change how my load is disposed of, and told to take apart only what my
   tools allow.
6. Only I can see or change my visit, and only staff can change the yard and its catalog. Of my
   visits, staff learn only my bill, and a manager how many visits and items I have, and how many
   keys my writes to them have stored. Other residents learn nothing, except that their receipts'
   numbers tell how many payments were made in between.
7. Dismissals never leave the yard without a manager.
8. Nothing goes into a container that doesn't accept what the catalog says it might hold, even if
   I'd begun to unload it.
9. When room runs short, new accounts, visits and items are refused first. Listed loads can still
   be answered for, taken apart, dropped, charged, finished and paid for, except as README.md's
   known limits say of a full server. A payment never ignores its `Idempotency-Key`.
10. My visit only disappears when it expires, I delete it, or my account is removed.
11. What I owe is exactly all my charges less my receipts that aren't void, and is never below zero,
    whatever becomes of my visits. Each drop that has a fee is charged at once, for its quantity.
12. A receipt is never lost or changed, except that a manager may void it once. Receipts are
    numbered from 1, without gaps.
13. Only staff record a payment, only a manager waives one, and nobody does either on their own bill.
14. I can't leave while I owe. My bill only disappears with my account.
15. A split never changes how many of each kind are in my load.
16. A split that's refused changes nothing.
17. A part that I've taken off stays taken off while it's described with the same id and attached to
    the same part, unless I undo that.
18. While a part is described with the same id and attached to the same part, I'm only told to take
    it off as staff now say.

## Other rules

### Batteries
- Rule 2 is for each piece that she holds. A piece is free of its battery once she has reported the
  battery removed, or answered that there is none, and "not sure" counts as a battery. The only
  other way is for staff to strike it out, if she hasn't reported it or begun to unload the item.
- She *reports* a battery by trying to take it off, by any answer about it other than that there's
  none or that she isn't sure, or by an answer that puts a battery in another part. A part that she
  has taken off counts too, once staff describe it as a battery. She takes a report back by saying
  that the part is missing, or in the way that she made it: by `attached`, or by a definite answer
  to the same question. A report outlasts a correction of the part and a split, and from then on
  "not sure" makes it count again, for as long as the item has the part. While it counts, the item
  doesn't follow a correction that strikes that battery out, gives its part another id or moves it.
  If that correction has a new battery, the item also stays out of compactors.

### Corrections
- What a correction makes us forget about a part isn't forgotten if staff change the part back
  before she next tells us anything.
- A part counts as changed even if staff only reorder its labels, questions or choices, and even if
  she has dropped it or said that it's missing.
- If a part that she has reported `removed` or `stuck` no longer has a removal, in her copy or the
  latest description, she may still send any joint for it. Once it's `attached`, any report gets
  409 `not_removable`.
- An item that's withdrawn from the catalog stays in the loads that have it, which follow its last
  description. Describing that id again counts as a correction.
- As a reason for taking a piece home, `description_changed` comes before `container_closed`. It's
  also the reason when only a compactor would have taken the piece, for as long as a changed part
  lists a battery.

### Her load
- Items with a quantity are identical, and are answered for and dropped together, until she splits
  them. An item that's split off has the old one's copy of the description, and its battery warning.
- If a split could be refused for several reasons, the order is `finished`, an unknown item,
  `too_few`, `already_dropped`, `load_full`, and then a lack of room.
- She may correct an answer until that piece is dropped, and a separation until either piece is.
  An item can't be taken out of the load once some of it is dropped.
- If she says that a part is missing, and then describes it or says that it's stuck, we forget that
  it was missing. To report it removed, she first has to correct her answer.
- A question that didn't matter may be asked later, after another answer or a closure.
- `next.text` gives an item's number even if the other item of that name has been dropped.
- A write that changes nothing still keeps a visit from expiring, but a repeat of an
  `Idempotency-Key` doesn't. A visit from before visits expired counts from when it was started.

### The plan and the yard
- A plan recycles as well as it can (sorted, then mixed, then waste, then home), then costs her
  least, and then takes the fewest separations. So she may be sent to a container that has a fee,
  or round another lap, when a worse one is free or nearer. Among equally good containers, the route
  takes the fewest laps and then the fewest meters.
- She may drop a piece in any open container at her place that accepts it, even off the plan.
- Directions start where she last arrived or dropped something, and until then at the entrance. She
  may report any place, and one that's behind her counts as another lap. If a new layout removes her
  place, she's asked where she is, and until she says, her route is from the entrance.
- She confirms a number of laps once. She's asked again only if the route comes to take more.
- A service has one yard. She can always go round again, and a layout in which she can't is refused.
  A yard with no return lane describes the public road as a lane from its exit to its entrance.
- A closed container that's taken out of the layout and later put back is open.

### Money
- A drop from before there were bills is never charged, though it counts in `dropped_cents`.
- The step is `pay` in each visit that she has left, even if the debt is from another.
- A manager may void any receipt, even one that he took or that's on his own bill. That changes the
  takings of the day that the receipt was taken, and not of the day of the void.
- Two people who took payments under the same name have a row each in the takings, the one who took
  the day's earlier receipt first.

### Accounts
- Wherever a list goes by name, as bills, takings and accounts do, it goes by the name's bytes, so
  capitals come first.
- `DELETE /me` asks an old session for the password before it says `unpaid`.
- `GET /accounts` counts finished visits and dropped items too, but nothing that has expired. It
  leaves out accounts with no visit, and ties go by name.
- A count in `key_holders` includes keys that have since expired, until its last one is a day old.
  Her next key then starts it again from 1. Staff's own visits count, but a payment's key doesn't.
- A removed resident may join again under the same name, as a new account.
- A new role applies from that person's next request.
