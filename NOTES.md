# Notes

## Rules that must always hold
1. No copy leaves before the release window opens.
2. No head start exceeds the cap, however slowly a gallery answers. The time that the writes take may add to one, and the broker doesn't shorten head starts to allow for it.
3. The farthest gallery is sent to first, so that the expected arrivals line up, and a few odd round trips don't change who is farthest.
4. Extra connections never earn a gallery an earlier copy, though one that leaves its tie keeps its turn.
5. Galleries with equal delays take turns going first across releases.
6. The publisher has a record of every planned and actual send, and nobody can change it. A crash may lose a round's actual sends, as long as its status says `interrupted`.
7. Only the publisher can schedule a release, or learn of one before it's sent. No gallery or stranger is told anything of a held release.
8. Once `CANCEL` has been answered `OK`, no copy of that release ever leaves. Once it has been answered `ERR down`, none leaves until the broker is restarted, and none ever if the cancellation was saved by then.
9. A release that nobody tried to cancel or close is never held back or closed early, and one that nobody tried to cancel is never canceled.
10. No copy leaves at or after its closing time, and no round is planned after `CLOSE` is answered `OK`.
11. A gallery with a `sent` line gets no copy of that release in a later round, on any connection.
12. Going offline or reconnecting never gets a gallery its copy ahead of the first round's planned copies.
13. An `OPEN` that's sent after a release's closing time never lists it. Once `CLOSE` has been answered `OK` before the closing time, no `OPEN` does, whatever cap the broker restarts with.
14. While a connected gallery waits for a window's later round, no other window gets two.
15. Waiting for measurements adds two seconds at most to a connected gallery's wait for a copy, however many rounds go before its own, and whatever connections anyone opens. Time spent giving way to a scheduled release doesn't count, even if measuring ran into it.
16. While the store works, one release's unreadable record never keeps another from being sent, listed, canceled or closed.
17. However many galleries send `OPEN`, that adds 10 ms at most to a head start.

## Other rules that a user would notice
- Delays are whole milliseconds, rounded down. Galleries tie if their head starts are equal, so those beyond the cap count as equal, and take turns.
- A gallery may have several tokens, and is still one gallery, with one place in a plan.
- A connection's delay is 0 until it has answered three probes. Those come 100 ms apart, and until then its gallery has no head start.
- A connection that opens after a round is planned gets its copy after all the planned ones, with no head start. It has a `sent` line in the record, and no `planned` line of its own. In a later round, that's only for a gallery that could have been planned in it.
- Only going first in a tie uses up a turn. Galleries that have never had one go in the order of their names. Turns survive a restart. A turn is used when the plan is saved, even if the gallery then goes offline or the release is interrupted.
- A gallery that leaves its tie, by going offline or opening a quicker connection, keeps its turn for when it rejoins.
- A plan starts at least 250 ms after it's made, so a release for `now` leaves that much later. If its start is missed, as with a slow disk, every copy moves by as much.
- No copy leaves until its plan is on disk. While the disk is full, releases wait.
- A `CANCEL` that arrives while its release's plan is being saved waits for that. It gets `ERR late` if the plan was saved, and otherwise holds the release back. If the save is cut off and turns out to have worked, the release ends up `interrupted`, with its turn used and no copy sent. If it has a closing time and the `CANCEL` got `ERR down`, it's then closed early, so that no later round sends it.
- While the disk fails, `ERR missing`, `ERR late` and `OK` for a canceled release go by what's known to be saved, as `RECORD` does, and hold nothing back.
- For up to a second after the disk works again, a `RELEASE`, or a first `CANCEL` or `CLOSE`, may still get `ERR down`. A repeated `CANCEL` or `CLOSE` waits that second out, so its `ERR down` takes that long.
- Rounds are sent one at a time, and first rounds go earliest window first, so releases that share a window go out one after another. A round that's already planned keeps its place, so it can delay a release for `now` by about a second plus the cap.
- A release with no closing time that came due while the broker was down still goes out, however late. A gallery that's offline when it goes out is `missed`, and gets no copy later.
- A round that's cut off is `interrupted`, even if no copy had left, and the broker only makes up for it if the release has a closing time. A crash cuts one off, and so does a shutdown if the disk takes over two seconds to save its plan.
- A round's actual sends are saved once, after the last copy. A crash before then loses them, and so does a restart while the disk is full.
- If the clock is set back while a round is planned, that round waits for its start, and all others wait behind it. Once the first copy has left, the rest follow whatever the clock says, unless it says that the window has closed.
- A first round that drops copies at the closing time is still `sent`, and their galleries are `missed`.
- A release expires between rounds, even in the first ten seconds after a start. Until that's saved it's `scheduled`, so `CANCEL` can still cancel or hold it, and `CLOSE` gets `ERR early`.
- Which window's latest round was planned longest ago goes by the order of planning, whatever the clock has said since. A round counts even if it was interrupted or reached nobody.
- A later round waits for its galleries' new connections to be measured, but not once any connected gallery has spent its two seconds on such waits. Galleries that return then may be planned with no head start. A gallery that returns just before the closing time may get no copy.
- No later round is planned within three seconds plus the cap of a scheduled release's opening, unless that release is held or its record can't be read. Nor is one planned until the clock has passed the first round's start plus its cap, even if that round was interrupted.
- The first round's plan counts as one of a gallery's five, and so does that of an interrupted round.
- Later rounds and `unreached` lines go by the galleries that the broker has now, so one that's added while a window is open gets its copy. For that reason, `CLOSE` closes a window early even if every gallery has been reached.
- `closed` has the time of the first `CLOSE`, even if it was saved later. A `CLOSE` that arrives while a later round's plan is being saved waits for that.
- Setting the clock back reopens a window that ran out, unless the release has expired or was sent a `CLOSE`. A `CLOSE` that comes when no round would fit adds no `closed` line. After the closing time, such a `CLOSE` gets `OK` even while the disk fails, and a restart before the disk recovers then forgets it.
- A listing waits from a round's start until its last copy has left, and says what's open then. Probes go on meanwhile, so a `PING` or an `ANNOUNCE` may come before it. A `PONG` behind 50 waiting `OPEN`s is only read, and timed, once they're answered.
- A copy whose `sent` line a crash lost doesn't count for `OPEN`, since it may never have left. The gallery sees that window again after its later round.
- A `CLOSE` takes its release off the listing as soon as it holds rounds back, even before it's answered.
- The broker only knows that a record can't be read once a read of it has failed, and lists its window until then. It tries the record again every second. A round that was being sent finishes, and its outcome is saved once the record can be read.
- Rarely, a name's record can't be read because the store keeps it beside a damaged one. `RELEASE` of that name gets `ERR down`. If it's already `scheduled`, it waits until it can be read or expires.
- `OPEN` gets `ERR down` if its time runs out while the broker reads the records, and the connection stays open.
- A gallery's connection is closed if it has left so much unread that a whole `PING` or `ANNOUNCE` doesn't fit. A listing waits for room, for ten seconds or until an unanswered `PING` runs out, and nothing fits while it waits.
- Between probes, a line that begins as `OPEN` does has its ten seconds to arrive, and the next `PING` waits for it. Anything else is refused at its first wrong byte.
- After SIGTERM, no more rounds are planned, and the broker stays up for two seconds plus the cap to finish one that is.
- All publishers see the same releases. A publisher's connection is closed after ten silent minutes, and one that hasn't signed in after ten silent seconds. Any line, once begun, has ten more seconds to arrive.
- A change to the galleries, the tokens or the cap takes a restart.
