# Reviews

Bugs 1 to 4 below have since been mended, and later rounds no longer go earliest opening first. The owner kept the behavior in the other questions, and README.md gives each as a limit.

## 2027-01-07, at 9ad45d1

All of this was on the built broker and real sockets, with the cap at 150 ms unless it says otherwise. "The large folder" has 1,000 open windows, `edition-0000` to `edition-0999`, each sent to 2,000 galleries. I didn't try setting the clock.

These behaved as described: the order of a listing, the moment of closing, odd names and times, CR LF and half-closed connections, `OPEN` from a stranger or a publisher, `OPEN` in place of `PONG`, 200 `CLOSE`s racing with `OPEN`s, a full disk, a restart on one, a second broker on the same folder, and a journal cut short. One gallery that flooded four connections with `OPEN` delayed the others' copies by 5 ms at most. The measured delays hardly changed when 2,000 galleries asked as they signed in, or at each `PING`.

### Bugs, worst first

**1. One damaged record stops other releases' later rounds, and keeps other closings from being saved.**
- Input: in the large folder, overwrite 64 bytes in the middle of one `store/*.table` file, and start the broker. `RECORD` then failed for `edition-0032` alone. Release `heron` for `now` with a 25 s window, and connect a gallery after its first round.
- Right answer: that gallery has `heron` within three seconds plus the cap (README.md), since its record is sound. Without the damage it took 0.6 s.
- Seen: it never got a copy, and ended `unreached`. Every `OPEN` got `ERR down`, even from a gallery that was never sent `edition-0032`.
- `CLOSE edition-0032` got no reply, where `ERR down` is due: its task panicked and the connection closed. Later rounds then went on, but `OPEN` still got `ERR down`.
- After that `CLOSE`, I made writes fail for two seconds, and `CLOSE edition-0500` got `ERR down`. README.md has it saved within five seconds of the disk's recovery. It had no `closed` line after 15 s, so a restart would have reopened it.
- The log does name the damaged file, and says to restore it.

**2. Galleries that ask together stretch a head start well beyond the cap.**
- Input: the large folder, with one gallery beyond the cap and 199 nearby. 198 of those each send one `OPEN`, 140 ms after the window opens.
- Right answer: a head start of 150 ms, plus the time that the copies take to write (SPEC.md, and rule 2). When nobody asked, the round spanned 151 ms.
- Seen: a nearby gallery that hadn't asked heard 193 to 195 ms after the distant one. It was 182 ms with 50 galleries asking, and up to 203 ms with 2,000, against 157 ms when none did. With 100 open windows and 2,000 galleries, asking added up to 10 ms.
- When 2,000 galleries each asked every five seconds, one on loopback that never asked was planned with `delay=37ms`, and so went ahead of its equals.

**3. `OPEN` lists a window whose `CLOSE` was answered `OK`, if the cap is lowered at a restart.**
- Input: with `--cap-ms 2000`, send `heron` with an 8 s window. Make writes fail, and send `CLOSE heron` 2.2 s before its closing time, which gets `OK`. Restart at once with a cap of 150, and send `OPEN`.
- Right answer: `OK 0`, by the ticket's first must-hold and rule 13.
- Seen: `OK 1` and `heron`. NOTES.md admits this gap, and it lasts about two seconds at most.

### For the owner to decide

Each of these is in README.md or NOTES.md, and each can hurt a gallery or the publisher. I saw them all.
- **Should a gallery be told `OK 0` while a window is open?** It is until it has a `sent` line, though the ticket asks for all that are open. One that had its copy, but whose line was lost to a full disk and a restart, got `OK 0` until its later round, ten seconds after the start. It may take that for sold out.
- **Should a run of releases keep a missed gallery out for good?** With a release every three seconds, a gallery that was connected for 28 s of a 30 s window got no copy, and never saw it listed.
- **Should unread listings cost a gallery an announcement?** With 20 listings of 1,000 windows unread for a second, it was disconnected and `missed`. With five it wasn't. A release without a closing time is then never sent to it.
- **Should a restart send a release whose `CANCEL` got `ERR down`?** It does after ten seconds, unless the publisher notices the restart and cancels again.

## 2027-01-07, at bbaaa70

The last review was mostly about `OPEN`, so this one looked at later rounds, strangers, the disk and the clock. The code hasn't changed, so its findings stand. The clock was set in the simulator, and the rest was on the built broker and real sockets. The cap is 150 ms unless it says otherwise.

These behaved as described:
- **Load.** 5,000 wrong tokens or 200 `GALLERIES` during a round added about 1 ms to a head start. Strangers who filled every slot evicted no gallery. Over 1,000 rounds to 999 galleries, the longest spanned 168 ms. With 1,000 windows owed to 1,000 offline galleries, constant reconnecting didn't distort the others' delays.
- **The disk.** Failed syncs and slow ones around `RELEASE`, `CANCEL`, `CLOSE` and a plan. A data folder that was removed, replaced or turned into a link while in use. One from before closing times (4fd98f9) kept its records and turns.
- **Stopping.** SIGTERM just after a plan with caps of 0 and 2000 ms, SIGTERM and SIGKILL during a round, and turns across a SIGKILL.
- **Input.** Several requests in one write, a last line that's cut short or too long, a leap second, the year 9999 and malformed settings.
- **The clock.** Setting it forward an hour after a first round, and back a year across a restart.

### Bugs

**4. With a silent extra connection, one gallery can keep another from ever getting a release.**
- Input: 15 long windows are open, which oslo has been sent and paris hasn't. `heron` has a window from T to T + 30 s. Paris signs in at T − 2 s, and answers its probes. It also keeps an extra connection that answers none, and replaces that every nine seconds. Oslo (15 ms) signs in at T + 1 s, and stays.
- Right answer: oslo gets `heron`, as it did after 5.6 s when paris had no extra connection. It's connected and has no `sent` line, and a gallery's extra connections shouldn't decide whether a rival hears.
- Seen: paris had `heron` at T + 0.2 s. Oslo never got it, and ended `unreached` after 29 s online. Paris's rounds for the older windows came 2.4 s apart, where they otherwise came 0.4 s apart. It was the same in both runs.
- NOTES.md lets a later round wait two seconds for new connections, but here the same connection held up three or four rounds in a row.

### For the owner to decide

I saw each of these. The first three follow from README.md or NOTES.md.
- **Should an older window's later rounds keep a newer one from having any?** `ibis` was open for ten minutes, and then `heron` for 30 s. Galleries that were owed both came back one every 0.5 s, each with a delay of 120 ms. `ibis` had 14 later rounds and `heron` none, so oslo, which was owed only `heron` and was online for 29 s of it, ended `unreached`. At one a second, oslo had it in 3 s. The order is the one that you asked for, but README.md's limits don't give this cost.
- **Should a distant gallery lose its head start in a later round?** Kyoto (a round trip of 650 ms) and oslo (30 ms) came back together. Kyoto was planned with `delay=0ms`, behind oslo, since it wasn't measured within two seconds. It also happens to a gallery that returns late in another's wait: in the run above, 23 of the 55 planned copies of `ibis` had `delay=0ms` in place of 120 ms.
- **Should a copy on a dead connection end a gallery's rounds?** Oslo's connection stopped reading and answering three seconds before `heron`, and oslo signed in again a second after it. The new connection got no copy in 20 s, though `OPEN` listed `heron` on it, and the record didn't have oslo as `unreached`. A short outage like this is what closing times were added for.
- **Should a moment of wrong time lose a release for good?** The clock was an hour fast for one second, just after a start. `heron` became `expired` before its window had opened, and nobody got it. Setting the clock back a minute while a round was planned also made another release, for `now` with a 30 s window, expire behind it.
- **Is 128 KiB of galleries enough?** Linux allows no more in one variable. With tokens of 32 characters, the broker starts with 2,000 galleries whose names have 31, but with 32 it's `Argument list too long`. README.md doesn't give this limit.
