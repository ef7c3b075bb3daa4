# Reviews

## 2027-01-09, after splitting was added (772cda0)

I found three small bugs. None loses data, miscounts money or puts a battery in a compactor. Each
case uses examples/, and starts afresh.

### Bugs, worst first

**1. She's never asked about toys that she splits off, so she takes them home needlessly.**
- Input: Small electricals is closed, and Ann has no tools. She lists five toys, and answers `yes`
  about the battery. Max corrects the toy, changing only the battery part's id to `cell`. She splits
  off 3. It's the same if he corrects it just after the split.
- Right: she's asked "3 x Plastic toy (item 2): Is there a battery in it?", as she is if she lists
  three toys afresh. The ticket says that she's asked about the new item afresh, and README.md that
  no useful question is left out.
- Seen: `questions` is empty, `next.step` is `drive`, to the exit, and all five toys go home. Yet her
  answer matters. If she sends `no` unasked for item 2's `battery`, she's asked about `cell`, and
  after another `no` the three are bound for the press.

**2. Someone who joined with an email address as his name can't be made staff.**
- Input: Tom joins as `tom@yard.org`. Max sends `PUT /roles` with
  `{"name": "tom@yard.org", "role": "attendant"}`.
- Right: 204. README.md says that a manager may set anyone's role but his own, and neither it nor
  NOTES.md limits the name. If such names are to be refused, the pages and the refusal should say so.
- Seen: 404 "it wasn't found", though `GET /bills/tom@yard.org` finds him. No route renames him.

**3. In an item that's split off, she can't take back a battery that has no question.**
- Input: Small electricals is closed, and the toy is described without its battery's question. Ann
  has no tools, lists five toys, reports the battery `stuck`, and splits off 2. Max strikes the
  battery out. She undoes her report, by sending `attached` for both items.
- Right: all five are bound for the press. README.md says that the battery counts in both items
  "until she says otherwise of each", and the ticket that they're then "two items like any others".
- Seen: both requests get 204, but only item 1 goes to the press. Item 2 keeps its battery and goes
  home, even if she sends `stuck` and `attached` again. She has to delete it and list it again.

### For the owner to decide

These follow from what README.md or NOTES.md says, but could hurt someone. I saw each one.
- **Strangers can shut the yard to new visits.** With 256 MB, three accounts filled it in 8 seconds.
  New visits and splits then got 507.
- **A large correction can then stop loads that are already listed,** despite rule 9. On that full
  server, Max added 12 parts to the lamp, and 150 of the 298 visits got 507 on reporting an arrival.
  Adding 4 parts did no harm.
- **"Not sure" can let a reported battery into the press.** Ann answers `yes`, staff strike the
  battery out, and she corrects her answer to `unsure`. The press takes the toys. In an item that's
  split off, `unsure` doesn't take the battery back.
- **Rewording a part can lose track of a battery that's in her hand.** Ann reports it `removed`, and
  Max rewords how it comes off. She's asked again "Is there a battery in it?", and truthfully says
  no. The battery is then in no stop, and not on her take-home list.
- **A correction that changes nothing can send pieces home.** Ann has dropped a lamp's base, and Max
  swaps the order of the base's two choices. Her glass shade and her cable now go home.
- **She may be charged more than she was shown.** Her guide says 5.00, Max raises the press's fee to
  500.00, and her drop is accepted at that fee. A drop can't name the fee that she expects.
- **A split copies a removed battery to toys that never had one.** Ann reports the battery of five
  toys `removed`, and splits off the three that had none. She isn't asked about them, and is told to
  drop five batteries. Answering `no` gets 409 `contradiction`, until she sends `attached`.
- **A container that's closed, taken out of the layout and put back is open,** though it may be full.
- **The last manager can leave.** Nobody can then manage the yard until it's restarted with a new
  MANAGER_NAME.

### What I tried, and found sound

All of this went through the built server.
- 4,643 random visits in random yards, with 5,631 splits, closures, new layouts, corrections, wrong
  turns and 61 kills. Every visit ended, and each step that the guide called for was accepted. Each
  part was listed once, the count of each kind never changed, a refused split changed nothing, and
  the bill matched my own sum. Where nothing was corrected, every planned container accepted its piece.
- Splits with bad quantities and numbers, by a stranger, after finishing, with no room, 16 at once,
  and with keys that were repeated, reused, raced and sent after a restart.
- Odd names on the routes for bills, roles and removal. Odd dates, receipt numbers and catalog pages,
  and the least and greatest KEEP_VISITS_SECONDS.
- 50 items of a 61 KB description with 1,100 drops, where a lone write took at most 0.22 s, and a
  route of 60 laps.

### What README.md called proved

Four things said more than their claims do, and README.md now calls those parts only tested. The
program got each of them right. I confirmed the gaps in a scratch copy:
- `State.rules` accepts a split of an item with one dropped piece that charges that piece again, at
  its fee times the quantity split off.
- Every claim is still proved if an answer that adds a battery to another part, such as a base,
  doesn't count as reporting one.
- The same holds if what she owes is more than her charges less her payments.
- The same holds if a visit passes `stuck` on to its item as `removed`.

## 2027-01-09, a second look at the same code (752ea7c)

I looked where the review above didn't, and found one more small bug. It errs on the safe side. Each
case uses examples/, and starts afresh.

### The bug

**Rewording a battery keeps a half-unloaded item out of the press for good.**
- Input: Small electricals is closed. Ann has a screwdriver, lists a toy, answers `yes`, reports the
  battery `removed`, and drops it in the Battery box. The body is bound for the press. Max then
  changes only the battery's `removal.how`, to "Unscrew the flap underneath."
- Right: the body stays bound for the press. README.md counts a part as changed only if it "differs
  in more than wording and removal", and says that a battery warning is only given for a reason.
  NOTES.md's line on a battery that "was added or changed" doesn't mention wording. If it's meant to
  count there, both pages should say so.
- Seen: `has_battery_warning` is true, the body goes home as `container_closed`, and dropping it in
  the press gets 409 `not_accepted`. Putting the old words back doesn't help, and she can't delete the
  item to list it again. A lamp with no battery, whose base is dropped, loses the press for its
  plastic shade in the same way if Max rewords the battery's question. Rewording the shade does no harm.

### For the owner to decide

- **Strangers can shut the yard to new visits without the manager seeing who they are.** With 256 MB,
  eight accounts each sent `PUT /visits/:id/tools` 99,600 times with fresh `Idempotency-Key`s, in 70
  seconds in all, and then deleted their one visit each. New accounts, visits and items still got
  507 three minutes later, and after a restart. NOTES.md says that this lasts until they're removed
  or their visits expire. Removing them does free the room, but `GET /accounts` listed only Ann, and
  neither `GET /bills` nor the log had their names.
- **That flood can briefly use up the margin too.** In 8 of 15 runs with eight or more accounts, 4 to
  29 writes to the strangers' own open visits got 507. None of Ann's answers or drops did.
- **She's still told to take off a part that staff now say doesn't come off.** Ann has dropped a
  lamp's shade, and Max strikes out the cable's `removal`, as he might if cutting it were unsafe. She
  then lists cutters among her tools, and is told "Cut the cable where it leaves the base."
- **Nobody can change a password.** There's no route for it, and after a restart with a new
  MANAGER_PASSWORD only the old one works. README.md doesn't say what to do if a manager's leaks.

### What I tried, and found sound

All of this went through the built server.
- Upgrades from the data of five earlier versions (d06dd45, 8f2ea9b, c5d3808, 4a3c049 and fabd5d1),
  each with 75 visits at random stages. The plans were unchanged, keys still held, and every visit
  could be ended, after a split where one was allowed. Only the new drops were charged.
- 1,440 random yards with up to four forks and up to 24 materials, most of them with several
  containers. The route always had the fewest laps that trying every way could find.
- Restarts when full, a second server on the same data, data reached through a link, and a restart
  after the first manager was dismissed or removed. An emptied or corrupted journal stops the start.
  One that's cut short starts without its last receipts, and says in the log that it was torn.
- 64 callers at once on loads of 50 very large items, with 256 MB. Some of them got 503, and an
  attendant's closure and another resident's requests took at most 1.6 s.
- The event stream through each kind of change, takings in a time zone with another date, misspelled
  fields, sending back what `GET /yard` and `GET /catalog/:id` give, and odd text in an item's names.
