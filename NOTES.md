# Notes

## Open questions about the spec
- **May a crowd of nearby galleries stretch the cap?** Copies are written one by one, so the last of 2,000 nearby galleries hears about 165 ms after the first distant one under a cap of 150, and about 190 ms if each has four connections. That bends rule 2. For now, set the cap that much lower. The alternative is for the broker to shorten the head starts by an estimate of that time.
- **Should a release that's cut off be sent again?** After a crash the broker can't know who got a copy, and a second round would reach some galleries twice. For now it marks the release `interrupted`, and the publisher may send it under a new name. That happens even if no copy had left, as after a crash in the second before the window. A shutdown also cuts a release off if the disk takes over two seconds to save its plan.
- **May the record lose actual sends?** They're saved once, after the last copy. A crash before then loses them, and so does a restart while the disk is full, which bends rule 6. Saving each one as it leaves would put the disk's delays between the copies.
- **Should a cancellation that can't be saved still hold a release back?** For now it doesn't. If the disk is full, `CANCEL` gets `ERR down`, and the release goes out once there's room, perhaps before the publisher can try again.
- **May a gallery keep its turn for a release that it prefers?** For now it may. With a quick extra connection it leaves its tie, gets that release's copy later, and goes first when it rejoins. Staying offline does the same. It gains no extra turn, but that bends rule 4 across releases. The alternative is that a turn lapses, which would also cost a gallery that was offline by accident.
- **Should a release still go out if the broker was down at its time?** For now it does, however late.
- **Should a gallery that was offline get its copy later?** For now it doesn't, and the record lists it as `missed`.
- **Among galleries beyond the cap, does the farthest go first?** For now they count as equal and take turns. Otherwise the slowest answer would always win first place, which is more than the cap allows.
- **May releases with the same window go out one after another?** For now they do, 250 ms plus the cap apart, so the tenth is 3.6 s late for every gallery alike. Sent together, they hold up each other's copies, which with 2,000 galleries nearly doubles the largest head start.

## Rules that must always hold
1. No copy leaves before the release window opens.
2. No head start exceeds the cap, however slowly a gallery answers.
3. The farthest gallery is sent to first, so that the expected arrivals line up, and a few odd round trips don't change who is farthest.
4. Extra connections never earn a gallery an earlier copy.
5. Galleries with equal delays take turns going first across releases.
6. The publisher has a record of every planned and actual send, and nobody can change it.
7. Only the publisher can schedule a release, or learn of one before it's sent.

## Other rules that a user would notice
- Delays are whole milliseconds, rounded down. Galleries tie if their head starts are equal.
- A gallery may have several tokens, and is still one gallery, with one place in a plan.
- A connection's delay is 0 until it has answered three probes. Those come 100 ms apart, and until then its gallery has no head start.
- A connection that opens after a release is planned gets its copy after all the planned ones, with no head start. It has a `sent` line in the record, and no `planned` line of its own.
- Only going first in a tie uses up a turn. Galleries that have never had one go in the order of their names. Turns survive a restart. A turn is used when the plan is saved, even if the gallery then goes offline or the release is interrupted.
- A plan starts at least 250 ms after it's made, so a release for `now` leaves that much later. If its start is missed, as with a slow disk, every copy moves by as much.
- No copy leaves until its plan is on disk. While the disk is full, releases wait.
- Releases are sent one at a time, earliest window first. One that's already planned keeps its place, so it can delay a release for `now` by about a second plus the cap.
- If the clock is set back while a release is planned, that release waits for its window, and all others wait behind it. Once the first copy has left, the rest follow whatever the clock says.
- A gallery's connection is closed if it has left so much unread that a whole line doesn't fit.
- After SIGTERM, no more releases are planned, and the broker stays up for two seconds plus the cap to finish one that is.
- All publishers see the same releases. A publisher's connection is closed after ten silent minutes, and one that hasn't signed in after ten silent seconds. Any line, once begun, has ten more seconds to arrive.
- A change to the galleries, the tokens or the cap takes a restart.
