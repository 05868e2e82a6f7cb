# Notes

## Open questions about the spec
None.

## Rules that must always hold
1. No copy leaves before the release window opens.
2. No head start exceeds the cap, however slowly a gallery answers. The time that the writes take may add to one, and the broker doesn't shorten head starts to allow for it.
3. The farthest gallery is sent to first, so that the expected arrivals line up, and a few odd round trips don't change who is farthest.
4. Extra connections never earn a gallery an earlier copy, though one that leaves its tie keeps its turn.
5. Galleries with equal delays take turns going first across releases.
6. The publisher has a record of every planned and actual send, and nobody can change it. A crash may lose a release's actual sends, as long as its status says `interrupted`.
7. Only the publisher can schedule a release, or learn of one before it's sent. No gallery or stranger is told anything of a held release.
8. Once `CANCEL` has been answered `OK`, no copy of that release ever leaves. Once it has been answered `ERR down`, none leaves until the broker is restarted, and none ever if the cancellation was saved by then.
9. A release that nobody tried to cancel is never held back or canceled.

## Other rules that a user would notice
- Delays are whole milliseconds, rounded down. Galleries tie if their head starts are equal, so those beyond the cap count as equal, and take turns.
- A gallery may have several tokens, and is still one gallery, with one place in a plan.
- A connection's delay is 0 until it has answered three probes. Those come 100 ms apart, and until then its gallery has no head start.
- A connection that opens after a release is planned gets its copy after all the planned ones, with no head start. It has a `sent` line in the record, and no `planned` line of its own.
- Only going first in a tie uses up a turn. Galleries that have never had one go in the order of their names. Turns survive a restart. A turn is used when the plan is saved, even if the gallery then goes offline or the release is interrupted.
- A gallery that leaves its tie, by going offline or opening a quicker connection, keeps its turn for when it rejoins.
- A plan starts at least 250 ms after it's made, so a release for `now` leaves that much later. If its start is missed, as with a slow disk, every copy moves by as much.
- No copy leaves until its plan is on disk. While the disk is full, releases wait.
- A `CANCEL` that arrives while its release's plan is being saved waits for that. It gets `ERR late` if the plan was saved, and otherwise holds the release back. If the save is cut off and turns out to have worked, the release ends up `interrupted`, with its turn used and no copy sent.
- While the disk fails, `ERR missing`, `ERR late` and `OK` for a canceled release go by what's known to be saved, as `RECORD` does, and hold nothing back.
- For up to a second after the disk works again, a `RELEASE` or a first `CANCEL` may still get `ERR down`. A repeated `CANCEL` waits that second out, so its `ERR down` takes that long.
- Releases are sent one at a time, earliest window first, so those that share a window go out one after another. One that's already planned keeps its place, so it can delay a release for `now` by about a second plus the cap.
- A release that came due while the broker was down still goes out, however late. A gallery that's offline when a release goes out is `missed`, and gets no copy later.
- A release that's cut off is `interrupted`, even if no copy had left, and the broker doesn't start it over. A crash cuts one off, and so does a shutdown if the disk takes over two seconds to save its plan.
- A release's actual sends are saved once, after the last copy. A crash before then loses them, and so does a restart while the disk is full.
- If the clock is set back while a release is planned, that release waits for its window, and all others wait behind it. Once the first copy has left, the rest follow whatever the clock says.
- A gallery's connection is closed if it has left so much unread that a whole line doesn't fit.
- After SIGTERM, no more releases are planned, and the broker stays up for two seconds plus the cap to finish one that is.
- All publishers see the same releases. A publisher's connection is closed after ten silent minutes, and one that hasn't signed in after ten silent seconds. Any line, once begun, has ten more seconds to arrive.
- A change to the galleries, the tokens or the cap takes a restart.
