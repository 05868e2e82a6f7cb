# Notes

## Rules that must always hold
1. No copy leaves before the release window opens.
2. No copy leaves at or after its closing time, and no `OPEN` that's sent after that time lists the release.
3. No head start exceeds the cap, however slowly a gallery answers. The time that the writes take may add to one, and the broker doesn't shorten head starts to allow for it. However many galleries send `OPEN`, that adds 10 ms at most.
4. The farthest gallery is sent to first, so that the expected arrivals line up, and a few odd round trips don't change who is farthest.
5. Extra connections never earn a gallery an earlier copy, though one that leaves its tie keeps its turn. Nor does going offline or reconnecting get it a copy ahead of the first round's planned ones.
6. Galleries with equal delays take turns going first across releases.
7. The publisher has a record of every planned and actual send, and nobody can change it. A crash may lose a round's actual sends, as long as its status says `interrupted`.
8. Only the publisher can schedule a release, or learn of one before it's sent. No gallery or stranger is told anything of a held release.
9. Once `CANCEL` has been answered `OK`, no copy of that release ever leaves. Once it has been answered `ERR down`, none leaves until the broker is restarted, and none ever if the cancellation was saved by then.
10. Once `CLOSE` has been answered `OK`, no round of that release is planned. If that was before the closing time, no `OPEN` lists it either, whatever cap the broker restarts with.
11. A release that nobody tried to cancel or close is never held or closed early, and one that nobody tried to cancel is never canceled.
12. A gallery with a `sent` line gets no copy of that release in a later round, on any connection.
13. While a connected gallery waits for a window's later round, no other window gets two.
14. Waiting for measurements adds two seconds at most to a connected gallery's wait for a copy, however many rounds go before its own, and whatever connections anyone opens. Time spent giving way to a scheduled release doesn't count, even if measuring ran into it.
15. While the store works, one release's unreadable record never keeps another from being sent, listed, canceled or closed.

## Other rules that a user would notice

### Delays and turns
- Delays are whole milliseconds, rounded down. A connection's delay is 0 until it has answered three probes, which come 100 ms apart.
- A gallery may have several tokens, and is still one gallery, with one place in a plan.
- Only going first in a tie uses up a turn. It's used when the plan is saved, even if the gallery then goes offline or the round is interrupted, and it survives a restart. Galleries that have never had one go in the order of their names.

### Rounds
- First rounds go earliest window first. A round that's already planned keeps its place, so it can delay a release for `now` by about a second plus the cap.
- A plan starts at least 250 ms after it's made, so a release for `now` leaves that much later. While the disk is full, releases wait. If a start is missed, as with a slow disk, every copy moves by as much.
- A connection that opens after a round is planned has a `sent` line, and no `planned` line of its own. In a later round, it only gets a copy if its gallery could have been planned in it.
- A round's actual sends are saved once, after the last copy. A crash before then loses them, and so does a restart while the disk is full. The round is then `interrupted`, even if no copy had left.
- After SIGTERM, no more rounds are planned, and the broker stays up for two seconds plus the cap to finish one that is. That round is `interrupted` if the disk takes over two seconds to save its plan.
- Once a round's first copy has left, the rest follow whatever the clock says, unless it says that the window has closed. A first round that drops copies for that is still `sent`, and their galleries are `missed`.
- A release expires between rounds, even in the first ten seconds after a start. Until that's saved it's `scheduled`, so `CANCEL` can still cancel or hold it, and `CLOSE` gets `ERR early`.

### Later rounds
- Every plan counts, toward a gallery's five and for which window goes next, even the first round's, or one that was interrupted or reached nobody. Windows go by the order of planning, whatever the clock has said since.
- A later round waits for its galleries' new connections to be measured, so a gallery that returns just before the closing time may get no copy.
- A later round doesn't give way to a release that's held, or whose record can't be read. None is planned until the clock has passed the first round's start plus its cap, even if that round was interrupted.
- Later rounds and `unreached` lines go by the galleries that the broker has now, so one that's added while a window is open gets its copy.

### Canceling and closing
- A `CANCEL` or a `CLOSE` that arrives while a plan of its release is being saved waits for that. A `CANCEL` then gets `ERR late` if the plan was saved, and otherwise holds the release. If the save is cut off and turns out to have worked, the release ends up `interrupted`, with its turn used and no copy sent. If it has a closing time and the `CANCEL` got `ERR down`, it's then closed early, so that no later round sends it.
- `CLOSE` closes a window early even if every gallery has been reached, and takes it off the listings as soon as it's held, even before the reply. `closed` has the time of the first `CLOSE`, even if it was saved later, and there's no such line if no round would have fitted by then. After the closing time, a `CLOSE` that stopped no round gets `OK` even while the disk fails, and a restart before the disk recovers then forgets it.
- Setting the clock back reopens a window that ran out, unless the release has expired or was sent a `CLOSE`.
- While the disk fails, `ERR missing`, `ERR late` and `OK` for a canceled release go by what's known to be saved, as `RECORD` does, and hold nothing.
- For up to a second after the disk works again, a `RELEASE`, or a first `CANCEL` or `CLOSE`, may still get `ERR down`. A repeated `CANCEL` or `CLOSE` waits that second out, so its `ERR down` takes that long.

### Listings and damaged records
- A listing that waited for a round says what's open when it's made. Probes go on meanwhile, so a `PING` or an `ANNOUNCE` may come before it. A `PONG` behind 50 waiting `OPEN`s is only read, and timed, once they're answered.
- `OPEN` gets `ERR down` if its time runs out while the broker reads the records, and the connection stays open.
- The broker only knows that a record can't be read once a read of it has failed, and lists its window until then. It tries the record again every second. A round that was being sent finishes, and its outcome is saved once the record can be read.
- Rarely, a name's record can't be read because the store keeps it beside a damaged one. `RELEASE` of that name gets `ERR down`. If it's already `scheduled`, it waits until it can be read or expires.

### Connections and settings
- A gallery's connection is closed if it has left so much unread that a whole `PING` or `ANNOUNCE` doesn't fit. A listing waits for room, for ten seconds or until an unanswered `PING` runs out, and nothing fits while it waits.
- Between probes, a line that begins as `OPEN` does has its ten seconds to arrive, and the next `PING` waits for it. Anything else is refused at its first wrong byte.
- A publisher's connection is closed after ten silent minutes, and one that hasn't signed in after ten silent seconds. Any line, once begun, has ten more seconds to arrive.
- All publishers see the same releases.
- A change to the galleries, the tokens or the cap takes a restart.
