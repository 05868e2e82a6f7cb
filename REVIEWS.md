# Reviews

## 2027-01-07, at 9ad45d1

All of this was on the built broker and real sockets, with the cap at 150 ms unless it says otherwise. "The large folder" has 1,000 open windows, `edition-0000` to `edition-0999`, each sent to 2,000 galleries. I didn't try setting the clock.

These behaved as described: the order of a listing, the moment of closing, odd names and times, CR LF and half-closed connections, `OPEN` from a stranger or a publisher, `OPEN` in place of `PONG`, 200 `CLOSE`s racing with `OPEN`s, a full disk, a restart on one, a second broker on the same folder, and a journal cut short. One gallery that flooded four connections with `OPEN` delayed the others' copies by 5 ms at most. The measured delays hardly changed when 2,000 galleries asked as they signed in, or at each `PING`.

### Bugs, worst first

**1. One damaged record stops other releases' later rounds, and keeps other closings from being saved.**
- Input: in the large folder, overwrite 64 bytes in the middle of one `store/*.table` file, and start the broker. `RECORD` then failed for `edition-0032` alone. Release `heron` for `now` with a 25 s window, and connect a gallery after its first round.
- Right answer: that gallery has `heron` within three seconds plus the cap (README.md), since its record is sound. Without the damage it took 0.6 s.
- Seen: it never got a copy, and ended `unreached`. Every `OPEN` got `ERR down`, even from a gallery that was never sent `edition-0032`.
- `CLOSE edition-0032` got no reply, where `ERR down` is due: its task panicked and the connection closed. Later rounds then went on, but `OPEN` still got `ERR down`.
- After that `CLOSE`, I made writes fail for two seconds, and `CLOSE edition-0500` got `ERR down`. README.md has it saved within five seconds of the disk's recovery. It had no `closed` line after 15 s, so a restart would have reopened it.
- The log does name the damaged file, and says to restore it.

**2. Galleries that ask together stretch a head start well beyond the cap.**
- Input: the large folder, with one gallery beyond the cap and 199 nearby. 198 of those each send one `OPEN`, 140 ms after the window opens.
- Right answer: a head start of 150 ms, plus the time that the copies take to write (SPEC.md, and rule 2). When nobody asked, the round spanned 151 ms.
- Seen: a nearby gallery that hadn't asked heard 193 to 195 ms after the distant one. It was 182 ms with 50 galleries asking, and up to 203 ms with 2,000, against 157 ms when none did. With 100 open windows and 2,000 galleries, asking added up to 10 ms.
- When 2,000 galleries each asked every five seconds, one on loopback that never asked was planned with `delay=37ms`, and so went ahead of its equals.

**3. `OPEN` lists a window whose `CLOSE` was answered `OK`, if the cap is lowered at a restart.**
- Input: with `--cap-ms 2000`, send `heron` with an 8 s window. Make writes fail, and send `CLOSE heron` 2.2 s before its closing time, which gets `OK`. Restart at once with a cap of 150, and send `OPEN`.
- Right answer: `OK 0`, by the ticket's first must-hold and rule 13.
- Seen: `OK 1` and `heron`. NOTES.md admits this gap, and it lasts about two seconds at most.

### For the owner to decide

Each of these is in README.md or NOTES.md, and each can hurt a gallery or the publisher. I saw them all.
- **Should a gallery be told `OK 0` while a window is open?** It is until it has a `sent` line, though the ticket asks for all that are open. One that had its copy, but whose line was lost to a full disk and a restart, got `OK 0` until its later round, ten seconds after the start. It may take that for sold out.
- **Should a run of releases keep a missed gallery out for good?** With a release every three seconds, a gallery that was connected for 28 s of a 30 s window got no copy, and never saw it listed.
- **Should unread listings cost a gallery an announcement?** With 20 listings of 1,000 windows unread for a second, it was disconnected and `missed`. With five it wasn't. A release without a closing time is then never sent to it.
- **Should a restart send a release whose `CANCEL` got `ERR down`?** It does after ten seconds, unless the publisher notices the restart and cancels again.
