# Reviews

Everything in the two reviews of 2027-01-07 has since been fixed, or settled as README.md says.

## 2027-01-07, at b416c24

One bug, which takes a narrow run of events, and seven things for the owner to decide.

### What was tried
All of it was on the built server, over real sockets. Apart from what's listed below, it held.
- 40,000 random steps of edits, marks, recalls, `others`, late answers, reconnects and `kill -9`,
  with three tablets written from README.md that compute their own digests.
- Odd numbers, names and `TOKENS`, lines at the size limit, and clients that finish sending early.
- 1,000 scenes, each stored three times, and each recalled after a kill. The restart took 0.6 s.
- 3,000 wrong tokens, 2,000 silent strangers beside 200 tablets, backlogs of three million lines,
  and five minutes of silence.
- Flushes that are slow, stall or fail, and a shutdown while they fail.
- Each data file cut short, damaged, removed, or replaced while in use, and a second server on the
  same folder, also through a link.

### Bug: a watching tablet is left with a wrong level, after answering everything
It happens when a field is marked and unmarked while the tablet is slow to acknowledge a sync, and
the value ends up where it began. Start a fresh server, and have the engineer send
`set 1 3 level -100` and `store verse`. A tablet on mix 1 then sends `have`, `ack 1`, `watch` and
`seen 1`. Each of the engineer's lines gets `ok`.

| The engineer sends | The tablet is sent | It answers |
|-|-|-|
| `set 1 7 pan 5` | block 7, `sync 2` | not yet |
| `safe 1 3 level` | `now 3 level -100*`, `update 2` | `seen 2` |
| `set 1 3 level -600` | `now 3 level -600*`, `update 3` | `seen 3` |
| `unsafe 1 3 level`, `recall verse` | nothing | `ack 2` |
| | block 7, `sync 3` | `ack 3` |

**The right answer:** the last thing that the tablet has been told of input 3's level should be the
console's -100, unmarked. SPEC.md and rule 3 say that a tablet that has acknowledged a sync has the
console's value in every field that isn't recall-safe. README.md says that a tablet isn't told of a
field that's no longer recall-safe "since its syncs cover that".

**What it did:** no sync and no update mentions block 3 again. The tablet's last word on it is
`-600*`, and `show 1 3` gets `level=-100`, which is 50 dB louder. The tablet's `set 3 level -590`
gets `ok`, as if it had received the recall. Or its `others 1 30` gets `ok`, and the level is -70.

A tablet escapes this if it keeps `now` values apart from its blocks, and only believes the marks in
`block` lines. README.md doesn't ask for that, and has it write recall-safe values into its blocks.

### For the owner to decide
Each was seen, and is either documented or comes from a library, so none is counted as a bug.

1. **If the log is a file on the stalled disk, every mix freezes.** With standard error sent to a
   file, and each write and flush to it and to the data taking 8 s, a `set` took 16 s and another
   mix's `get` took 23 s. With only the data stalled, they took 0.5 s and no time. It's how the
   library logs, but rule 7 says "whatever the disk does". Should it hold there too, or should the
   log have to go to a pipe or another disk?
2. **A tablet that doesn't watch can jump a singer's level.** It shows a recall-safe -60, the
   engineer pulls that to -300, and its nudge to -50 gets `ok`, which is 25 dB up. Should a tablet
   have to watch before it edits a recall-safe field?
3. **Such a tablet can also miss a recall.** It shows a recall-safe -60, and scene `v` has -300. The
   engineer sends `unsafe 1 0 level`, `recall v` and `safe 1 0 level` in one write. The tablet is
   sent nothing, and its `set 0 level -50` gets `ok`. Rule 4 forbids a resend, but rule 5 reads as
   if the edit should be refused. Which should give way?
4. **After one stall, a moving fader can keep `store` refused.** With flushes of 50 ms, one stall of
   a second and 50 moves a second, `store` still got `refused cannot_save` 20 s later. It worked as
   soon as the fader stopped. Before the stall, it worked while the fader moved.
5. **After an `unconfirmed` store, one name can recall two scenes.** `store v` over an older `v` got
   `unconfirmed`. `recall v` got `ok` and the old levels, and once the disk had recovered, `ok` and
   the new ones. Should that recall be refused until it's known which is on disk?
6. **Only the log says that edits aren't being saved.** While flushes failed, each `set` got `ok`,
   and those edits were gone after a restart. Should an engineer's connection be told?
7. **Moving the data folder while it's in use isn't noticed at once.** With a copy put in its place,
   a `set` and a `store` got `ok`, and a shutdown straight after logged nothing and exited with 0.
   Both changes were in the moved folder, so a restart lacked them. Three seconds after such a move,
   a `store` was refused and the log said why.

## 2027-01-07, at 40379b3

A second look at the same code, where the review above didn't go. One more bug, which takes a slow
disk, and five more things for the owner to decide. All that's listed above is still open.

### What was tried
All of it was on the built server, over real sockets, with disk faults injected by strace. Apart
from what's listed below, it held. A real power failure and a really full disk are still untried.
- Disks that are steadily slow, at 40 to 120 ms a flush, for up to four minutes at a time.
- Stalls of 100 s in each of flushes, writes, `stat` and truncation, and in all at once, and of 40 s
  on one processor. With the log on a pipe, nobody waited over half a second.
- 60 kills during `others` and `store`, with 990 scenes. 24 fell inside a rewrite of the journal.
  Every confirmed change was kept, and no `others` was split.
- A failed flush whose edit is then undone, a failed `store` or `delete` followed by a kill or a
  shutdown, a limit on file size, and memory limits down to 32 MB.
- A console with every field set and marked, in 1,000 scenes, and 400,000 edits after that.
- Bursts of 3,000 connections with 1,024 open files, 40,000 tablets that reset in mid-request, a
  shutdown during a flood, a port that's in use, and a restart on the same port.
- A `set` followed at once by a bad line or the end of input. Its `ok` still waits for the disk.

### Bug: a minute after starting, a save takes ten flushes, and a change that got `ok` can be lost
Use a disk that never stalls or fails, but takes 80 ms over each flush. Start a fresh server, and
slow it with:

    strace -f -o /dev/null -p PID -e trace=fsync,fdatasync -e inject=fsync,fdatasync:delay_enter=80000

As the only client, have the engineer send `set 1 1 level -1`, then `-2` and so on, each after the
last one's `ok`. When an `ok` takes half a second, `kill -9` the server, start it again, and send
`show 1 1`.

**The right answer:** no `ok` takes that long, and each change is saved before its `ok`. README.md
says that a save is usually one flush, and up to five after every few megabytes. That's 400 ms at
most on this disk, so rule 8 applies to it.

**What it did:** 60 s after the start, with about 1 MB saved, `set 1 1 level -725` overran and got
`ok` unsaved. After the kill, the level was -724. That happened in five runs of five, and as often
at 90 ms.
- The save waits for up to ten flushes. It took 408 ms at 40 ms a flush, and overran at 60 ms. It's
  also slow a minute after a restart. The rewrites that README.md describes took five, as it says.
- A `store` at that moment gets `unconfirmed`, and the next gets `refused cannot_save`.
- It sets off item 4 above with no stall. At 80 ms a flush, with a tablet's fader making 50 moves a
  second, every `store` from 62 s to 180 s got `refused cannot_save`, until the fader stopped.

The log does say `the mixes aren't being saved`. On a fast disk, nobody would notice.

### For the owner to decide
Each was seen, and is either documented or comes from a library, so none is counted as a bug.

8. **A watching tablet can still undo a cut that it hasn't seen, if the level isn't recall-safe.**
   It shows input 3 at -60 and has yet to acknowledge a sync. The engineer pulls that to -600, as
   for feedback, and the tablet's nudge to -50 gets `ok`, which is 55 dB up. Should someone else's
   edit lock a block until the tablet has received it, as a recall does?
9. **A connection that a tablet has given up on can still edit.** The tablet reconnected and set its
   master to -600. A `set 0 level 0` then came on the old connection, as one that the wireless had
   held up might, and the master went to 0. A mix may have several tablets, so the server can't
   tell. Should a tablet be able to end its earlier session when it signs in?
10. **A recall that changes nothing in a mix can refuse that performer's fader.** The tablet had
    a sync to acknowledge, and the recall only changed mix 2. On mix 1, `set 3 level -110` got `ok`,
    and then `set 3 level -120` and `others 1 -10` got `refused stale`. Should a recall lock only
    the mixes that it changes?
11. **Scene names that look the same can be different scenes.** After `store café`, recalling it
    with the accent typed as a separate character got `refused no_such_scene`, and storing that
    made a second scene. So did `verse` with a zero-width space after it, and that space alone is
    a valid name. Should such names be merged or refused?
12. **A wrong `DATA` starts the show with every mix off.** With a folder that didn't exist, the
    server started empty, and a tablet was sent its master at -900 and unmarked. Only the log warns
    of it, and suggests `DATA_THERE=1`. Should README.md tell people to set that?
