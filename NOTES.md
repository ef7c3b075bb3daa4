# Notes

## Open questions about the spec
- **Should correcting only how a battery comes off count as finding one?** Suggestions now follow a
  corrected removal, so staff have reason to make such a correction. If the item is half unloaded,
  it also keeps the rest out of compactors for good, as any edit of a battery's part does. No ticket
  has asked to change that, and it errs on the safe side, so we've left it.

## Rules that must always hold
1. Every part of my load ends up in exactly one place: a container that accepts it, or my take-home
   list.
2. Nothing that might contain a battery goes to a compactor, even if staff only find the battery
   after I've listed my load. A battery that I've reported counts until I take that back, however
   unsure I later am.
3. I'm never sent the wrong way down a lane, and I'm told of another lap before I'm sent on it.
4. I'm never sent to a closed container. What I've already dropped stays dropped, and I pay for it
   once, at the fee that applied then.
5. I'm asked only what can change how my load is disposed of, and told to take apart only what my
   tools allow.
6. Only I can see or change my visit, and only staff can change the yard and its catalog. Of my
   visits, staff learn only my bill, and a manager how many visits and items I have, and how many
   keys my writes to them have stored. Other residents learn nothing, except that their receipts'
   numbers tell how many payments were made in between.
7. Dismissals never leave the yard without a manager.
8. Nothing goes into a container that doesn't accept what the catalog says it might hold, even if
   I'd begun to unload it.
9. When room runs short, new accounts, visits and items are refused first. Listed loads can still
   be answered for, taken apart, dropped, charged, finished and paid for. A payment never ignores
   its `Idempotency-Key`.
10. My visit only disappears when it expires, I delete it, or my account is removed.
11. What I owe is exactly all my charges less my receipts that aren't void, and is never below zero,
    whatever becomes of my visits. Each drop that has a fee is charged at once, for its quantity.
12. A receipt is never lost or changed, except that a manager may void it once. Receipts are
    numbered from 1, without gaps.
13. Only staff record a payment, only a manager waives one, and nobody does either on their own bill.
14. I can't leave while I owe. My bill only disappears with my account.
15. A split never changes how many of each kind are in my load.
16. A split that's refused changes nothing.
17. A part that I've taken off stays taken off while it's described in the same place, unless I undo
    that.
18. While a part is described in the same place, I'm only told to take it off as staff now say.

## Other rules
- The battery rule is for each piece that she holds. A piece is battery-free only once she has
  reported the battery removed, or answered that there is none. "Not sure" counts as a battery.
- If staff strike a battery from a description, the item may be compacted, unless she has said that
  hers has one, or it was added while the item was half unloaded.
- A drop from before there were bills is never charged, though it counts in `dropped_cents`.
- The step is `pay` in each visit that she has left, even if the debt is from another.
- `DELETE /me` asks an old session for the password before it says `unpaid`.
- Bills and takings go by the name's bytes, so capitals come first. Two people who took payments
  under the same name have a row each, the one who took the day's earlier receipt first.
- A void changes the takings of the day that the receipt was taken, and not of the day of the void.
- A manager may void any receipt, even one that he took or that's on his own bill.
- No room is kept for people who haven't listed a load yet. So strangers can keep new visits out,
  until a manager removes them or their visits and keys expire.
- A service has one yard. She can always go round again, and a layout in which she can't is refused.
  A yard with no return lane describes the public road as a lane from its exit to its entrance.
- A plan recycles as well as it can (sorted, then mixed, then waste, then home), then costs her
  least, and then takes the fewest separations. So she may be sent to a container that has a fee,
  or round another lap, when a worse one is free or nearer.
- Among equally good containers, the route takes the fewest laps and then the fewest meters. With
  more than 8 useful places it's a good route, but may not be the best.
- A question that didn't matter may be asked later, after another answer or a closure.
- She may drop a piece in any open container at her place that accepts it, even off the plan.
- She may correct an answer until that piece is dropped, and a separation until either piece is.
  An item can't be taken out of the load once some of it is dropped.
- If she says that a part is missing, and then describes it or says that it's stuck, we forget that
  it was missing. To report it removed, she first has to correct her answer.
- Items with a quantity are identical, and are answered for and dropped together, until she splits
  them.
- An item that's split off has the old one's copy of the description, and its battery warning.
- A split leaves her earlier charges as they were, each with the quantity that she dropped then.
- If a split could be refused for several reasons, the order is `finished`, an unknown item,
  `too_few`, `already_dropped`, `load_full`, and then a lack of room.
- Directions start where she last arrived or dropped something, and until then at the entrance. She
  may report any place, and one that's behind her counts as another lap.
- She confirms a number of laps once. She's asked again only if the route comes to take more.
- A new layout leaves closed containers closed, but one that's taken out and later put back is open.
- If a new layout removes her place, she's asked where she is. Until she says, her guide's route is
  from the entrance.
- What a correction makes us forget about a part isn't forgotten if staff change the part back
  before she next tells us anything.
- If a part that she has reported `removed` or `stuck` no longer has a removal, in her copy or the
  latest description, she may still send any joint for it. Once it's `attached`, any report gets
  409 `not_removable`.
- In an item that keeps its old parts, a part that's `stuck` stays so, even if staff give it another
  removal. One that's struck out, moved or given another id goes back to her own copy's removal,
  even if staff had corrected that in between.
- A part that she has taken off counts as a reported battery once staff describe it as one.
- She has reported a battery if she has tried to take it off, or given any answer about it other
  than that there's none or that she isn't sure. That's remembered when staff change the part.
- She takes back an answer about a battery by a definite answer to the same question, or by saying
  that the part is missing. If she had reported it before a correction or a split, "not sure" after
  that makes it count again, for as long as the item has the part.
- While she says that a part has a battery, the item doesn't follow a correction that strikes that
  battery out, gives the part another id or moves it. If the correction has a new battery, the item
  stays out of compactors too.
- An item that's partly dropped keeps its old parts, but if a part that mentions a battery was added
  or edited in any way, the rest of it stays out of compactors, even if staff then undo that.
- A part counts as changed even if staff only reorder its labels, questions or choices, and even if
  she has dropped it or said that it's missing.
- `description_changed` comes before `container_closed`. It's also the reason when only a compactor
  would have taken the piece, for as long as a changed part lists a battery.
- An item that's withdrawn from the catalog stays in the loads that have it, which follow its last
  description. Describing that id again counts as a correction.
- `next.text` gives an item's number even if the other item of that name has been dropped.
- A write that changes nothing still keeps a visit from expiring, but a repeat of an
  `Idempotency-Key` doesn't. A visit from before visits expired counts from when it was started.
- `GET /accounts` counts finished visits and dropped items too, but nothing that has expired. It
  leaves out accounts with no visit. Ties go by the name's bytes, so capitals come first.
- A count in `key_holders` includes keys that have since expired, until its last one is a day old.
  Her next key then starts it again from 1. Staff's own visits count, but a payment's key doesn't.
- A removed resident may join again under the same name, as a new account.
- A new role applies from that person's next request. The last manager can't be dismissed, but may
  still leave.
- Limits: a yard has 60 places, 200 lanes and 100 containers. A description has 24 parts, 6
  questions for each part, 10 choices for each question and 500 materials and contaminants in all. A
  list of labels has 32. A load has 50 items, each up to 1,000 times. A resident keeps 100 visits
  at a time. A request's body has 64 KiB.
