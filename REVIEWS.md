# Reviews

## 2027-01-09, after splitting was added (772cda0)

I found three small bugs. None loses data, miscounts money or puts a battery in a compactor. Each
case uses examples/, and starts afresh.

### Bugs, worst first

**1. She's never asked about toys that she splits off, so she takes them home needlessly.**
- Input: Small electricals is closed, and Ann has no tools. She lists five toys, and answers `yes`
  about the battery. Max corrects the toy, changing only the battery part's id to `cell`. She splits
  off 3. It's the same if he corrects it just after the split.
- Right: she's asked "3 x Plastic toy (item 2): Is there a battery in it?", as she is if she lists
  three toys afresh. The ticket says that she's asked about the new item afresh, and README.md that
  no useful question is left out.
- Seen: `questions` is empty, `next.step` is `drive`, to the exit, and all five toys go home. Yet her
  answer matters. If she sends `no` unasked for item 2's `battery`, she's asked about `cell`, and
  after another `no` the three are bound for the press.

**2. Someone who joined with an email address as his name can't be made staff.**
- Input: Tom joins as `tom@yard.org`. Max sends `PUT /roles` with
  `{"name": "tom@yard.org", "role": "attendant"}`.
- Right: 204. README.md says that a manager may set anyone's role but his own, and neither it nor
  NOTES.md limits the name. If such names are to be refused, the pages and the refusal should say so.
- Seen: 404 "it wasn't found", though `GET /bills/tom@yard.org` finds him. No route renames him.

**3. In an item that's split off, she can't take back a battery that has no question.**
- Input: Small electricals is closed, and the toy is described without its battery's question. Ann
  has no tools, lists five toys, reports the battery `stuck`, and splits off 2. Max strikes the
  battery out. She undoes her report, by sending `attached` for both items.
- Right: all five are bound for the press. README.md says that the battery counts in both items
  "until she says otherwise of each", and the ticket that they're then "two items like any others".
- Seen: both requests get 204, but only item 1 goes to the press. Item 2 keeps its battery and goes
  home, even if she sends `stuck` and `attached` again. She has to delete it and list it again.

### For the owner to decide

These follow from what README.md or NOTES.md says, but could hurt someone. I saw each one.
- **Strangers can shut the yard to new visits.** With 256 MB, three accounts filled it in 8 seconds.
  New visits and splits then got 507.
- **A large correction can then stop loads that are already listed,** despite rule 9. On that full
  server, Max added 12 parts to the lamp, and 150 of the 298 visits got 507 on reporting an arrival.
  Adding 4 parts did no harm.
- **"Not sure" can let a reported battery into the press.** Ann answers `yes`, staff strike the
  battery out, and she corrects her answer to `unsure`. The press takes the toys. In an item that's
  split off, `unsure` doesn't take the battery back.
- **Rewording a part can lose track of a battery that's in her hand.** Ann reports it `removed`, and
  Max rewords how it comes off. She's asked again "Is there a battery in it?", and truthfully says
  no. The battery is then in no stop, and not on her take-home list.
- **A correction that changes nothing can send pieces home.** Ann has dropped a lamp's base, and Max
  swaps the order of the base's two choices. Her glass shade and her cable now go home.
- **She may be charged more than she was shown.** Her guide says 5.00, Max raises the press's fee to
  500.00, and her drop is accepted at that fee. A drop can't name the fee that she expects.
- **A split copies a removed battery to toys that never had one.** Ann reports the battery of five
  toys `removed`, and splits off the three that had none. She isn't asked about them, and is told to
  drop five batteries. Answering `no` gets 409 `contradiction`, until she sends `attached`.
- **A container that's closed, taken out of the layout and put back is open,** though it may be full.
- **The last manager can leave.** Nobody can then manage the yard until it's restarted with a new
  MANAGER_NAME.

### What I tried, and found sound

All of this went through the built server.
- 4,643 random visits in random yards, with 5,631 splits, closures, new layouts, corrections, wrong
  turns and 61 kills. Every visit ended, and each step that the guide called for was accepted. Each
  part was listed once, the count of each kind never changed, a refused split changed nothing, and
  the bill matched my own sum. Where nothing was corrected, every planned container accepted its piece.
- Splits with bad quantities and numbers, by a stranger, after finishing, with no room, 16 at once,
  and with keys that were repeated, reused, raced and sent after a restart.
- Odd names on the routes for bills, roles and removal. Odd dates, receipt numbers and catalog pages,
  and the least and greatest KEEP_VISITS_SECONDS.
- 50 items of a 61 KB description with 1,100 drops, where a lone write took at most 0.22 s, and a
  route of 60 laps.

### What README.md called proved

Four things said more than their claims do, and README.md now calls those parts only tested. The
program got each of them right. I confirmed the gaps in a scratch copy:
- `State.rules` accepts a split of an item with one dropped piece that charges that piece again, at
  its fee times the quantity split off.
- Every claim is still proved if an answer that adds a battery to another part, such as a base,
  doesn't count as reporting one.
- The same holds if what she owes is more than her charges less her payments.
- The same holds if a visit passes `stuck` on to its item as `removed`.
