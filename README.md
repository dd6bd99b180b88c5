# Tablet Mix Sync Server

This server holds the settings of a monitor console, and keeps performers' tablets in step with them
over TCP. It's for live shows, where one button can change hundreds of settings at once, and sending
them all again would flood the venue's wireless.

- A **mix** is what one performer hears. A sound engineer can change every mix, and a performer can
  change their own from a tablet.
- A **block** is the group of settings for one input of a mix, such as a microphone, or for the
  mix's master output. Each setting, such as the level or the pan, is a **field**.
- A **scene** is a stored copy of the values in every mix. The engineer **recalls** it to bring
  those values back, such as between two songs.
- The engineer can **mark** a field as **recall-safe**, such as a singer's own in-ear level. A
  recall leaves alone whichever fields are marked at that moment, and never changes a mark.

When a tablet connects, it reports a **digest**, which is a short fingerprint, of each block that it
holds. From then on it's sent only the blocks whose digests differ from the console's, in a batch
that's called a **sync**. Digests leave out recall-safe values, so changing one resends nothing.

## Trying it

In bash, build the server from this project's folder, and move to an empty one:

    stet build
    server=$PWD/tmp/main
    cd "$(mktemp -d)"

Then paste this. It starts the server, and plays an engineer and a singer's tablet through a recall.

    TOKENS=engineer:change-me-engineer-token,mix1:change-me-singer-token \
      "$server" --listen 127.0.0.1:9000 2>log &
    sleep 1
    exec 3<>/dev/tcp/127.0.0.1/9000 4<>/dev/tcp/127.0.0.1/9000

    # These send each argument as a line, and print what arrives until a second's silence.
    listen() { while read -r -t 1 line; do echo "$1 gets: $line"; done; }
    engineer() { for line; do echo "$line" >&3; done; listen engineer <&3; }
    tablet() { for line; do echo "$line" >&4; done; listen tablet <&4; }

    show() {
      echo '# The engineer stores a scene, with input 3 of mix 1 quiet and to the right.'
      engineer 'hello change-me-engineer-token' 'set 1 3 level -200' 'set 1 3 pan 20' 'store verse'
      echo '# They center that input, and mark its level as recall-safe.'
      engineer 'set 1 3 pan 0' 'safe 1 3 level'
      echo '# A new tablet holds nothing, so it is sent all 65 blocks. Here is the last.'
      tablet 'hello change-me-singer-token' 'have' | tail -n 2
      echo '# The tablet acknowledges that sync, and the singer turns input 3 up.'
      tablet 'ack 1' 'set 3 level -60'
      echo '# The engineer recalls the scene.'
      engineer 'recall verse'
      tablet
      tablet 'ack 2'
    }

    show; kill $!

It prints:

    listening on 127.0.0.1:9000
    # The engineer stores a scene, with input 3 of mix 1 quiet and to the right.
    engineer gets: ready
    engineer gets: ok
    engineer gets: ok
    engineer gets: ok
    # They center that input, and mark its level as recall-safe.
    engineer gets: ok
    engineer gets: ok
    # A new tablet holds nothing, so it is sent all 65 blocks. Here is the last.
    tablet gets: block 64 level=-900 pan=0 mute=0 low=0 mid=0 high=0
    tablet gets: sync 1
    # The tablet acknowledges that sync, and the singer turns input 3 up.
    tablet gets: ok
    # The engineer recalls the scene.
    engineer gets: ok
    tablet gets: block 3 level=-60* pan=20 mute=0 low=0 mid=0 high=0
    tablet gets: sync 2

After the recall, the tablet is sent just the one block that changed. Its pan is back to the scene's
20. Its level, whose `*` means recall-safe, is still the singer's -60 and not the scene's -200.

## Running it for a show

`--listen HOST:PORT` says where clients connect. Connections aren't encrypted, so keep the server on
the production's own network. The other settings are environment variables.

- `TOKENS` gives each token a role, which is `engineer`, or `mix1` to `mix32` for a performer's
  tablets. Make each token from 16 random bytes, written as one word, such as in hex. The server
  won't start with a token that has a space in it or is over 2,041 bytes, since it couldn't sign in.
- `DATA` names the folder where the mixes and scenes are saved, which is `data` by default. Stop the
  server before you move that folder, since it takes a moment to notice, and saves to the old one
  until then.
- Set `DATA_THERE=1` once that folder has data in it. A wrong `DATA` then stops the server, and
  doesn't start the show with every mix off.

The server needs about 800 open files: one for each of its 768 connections, and some for itself and
its data. It raises its own soft limit, so the hard one (`ulimit -Hn`) is what counts, and 1,024 is
enough. With too few, silent strangers can keep newcomers waiting.

The server prints `listening on HOST:PORT` when it's ready, and logs to standard error. If it can't
start, it says why there. SIGTERM or Ctrl-C stops it.

| Exit code | Meaning |
|-|-|
| 0 | It was stopped, and everything is saved. |
| 1 | It was stopped and couldn't save everything, or it failed for another reason, such as a port that's in use. |
| 2 | An option or a setting is wrong, or `DATA_THERE` is set and the folder has no data. |
| 3 | Another server is using the data. |
| 4 | The data is damaged. |

A shutdown that can't save logs `unsaved changes may be lost`, and exits within five seconds. An
`unconfirmed` store or delete that's still on its way to the disk counts as unsaved. Three things
can make a shutdown take longer:

- A log on a full pipe that nobody reads delays it. One that can't save then takes about nine
  seconds.
- If the log is a file on a stalled disk, the server waits until its lines are written.
- The system may keep a process alive until a stuck write or flush returns, even after `kill -9`.
  The log line still comes on time, unless the log is on that disk too.

## The console

There are 32 mixes, numbered from 1. Each has 65 blocks: 0 is its master, and 1 to 64 are its
inputs. A block has these fields, in this order, and `*` after a value marks it as recall-safe.

| Field | Range | Starts at |
|-|-|-|
| `level` | -900 to 100, in tenths of a dB | -900 |
| `pan` | -100 (left) to 100 (right) | 0 |
| `mute` | 0 or 1 | 0 |
| `low`, `mid`, `high` | -150 to 150, in tenths of a dB | 0 |

## The protocol

In the examples below, the client sends the lines that begin with `>`.

A request is a line of up to 2,048 bytes of UTF-8, and the first is `hello TOKEN`. Anyone who is
signed in may send `ping`, which gets `pong`, and may watch (see below). A connection is closed once
no byte has moved either way for five minutes.

A client may send many lines at once, and they're carried out and answered in order. Tokens take
turns, and so do the connections of each, so more connections don't get a token more turns. Others
are served between one `store` or `delete` and the next.

`refused REASON` means that nothing changed. The reason is `stale`, `no_such_mix`, `no_such_block`,
`no_such_field`, `no_such_scene`, `bad_value`, `bad_name`, `bad_report`, `too_many_scenes` or
`cannot_save`. `bye REASON` closes the connection, for `bad_token`, `unknown_command`,
`line_too_long` or `out_of_turn`.

### Engineers

| Request | Reply |
|-|-|
| `hello TOKEN` | `ready` |
| `set MIX BLOCK FIELD VALUE` | `ok` |
| `safe MIX BLOCK FIELD`, `unsafe MIX BLOCK FIELD` | `ok` |
| `show MIX BLOCK` | `block BLOCK level=… pan=… …` |
| `store NAME`, `recall NAME`, `delete NAME` | `ok` |
| `scenes` | `scenes NAME …` |

If the disk fails partway or takes over half a second, `store` and `delete` get `unconfirmed`, and
may or may not have happened. A `recall` of that name then gives whichever scene is known to be
saved, which changes if a late save ends. Scene names are compared byte for byte, so two that look
the same may be different scenes.

### Tablets

| Request | Reply |
|-|-|
| `hello TOKEN` | `mix MIX key KEY`, with this session's 16-byte key in hex |
| `have BLOCK:DIGEST …`, once, for all the blocks that it holds | the first sync, even if it's empty |
| `ack N` | none |
| `set BLOCK FIELD VALUE` | `ok`, or `refused stale` if the field is locked (see below) |
| `others BLOCK AMOUNT` | `ok`, once it has moved the level of every other input (see below) |
| `get BLOCK FIELD` | `value VALUE` |

A sync is a `block` line for each block that differs, and then `sync N`. One may arrive between any
two replies. The tablet stores the blocks and sends `ack N` before any further edit, and the next
sync waits for that. Its `have` counts as its first acknowledgment. A second `have`, or an `ack` for
anything but the sync on its way, gets `bye out_of_turn`. A new tablet's session goes like this:

    > hello change-me-singer-token
    mix 1 key …
    > have
    block 0 level=-900 pan=0 mute=0 low=0 mid=0 high=0
    …
    block 64 level=-900 pan=0 mute=0 low=0 mid=0 high=0
    sync 1
    > ack 1
    > set 7 level -120
    ok
    block 7 level=-120 pan=0 mute=0 low=0 mid=0 high=0
    sync 2
    > ack 2

A tablet doesn't write its own edits into the blocks that it holds, since the result comes back in
a sync. Recall-safe fields are the exception. It keeps those itself after an `ok`, and reads them
with `get` when it reconnects, or watches them.

A digest is the SipHash-2-4 of 18 bytes under the session's key, as a number in 16 hex digits. Each
field gives three bytes: `01 00 00` if it's recall-safe, and otherwise `00` and its value as a
big-endian signed 16-bit number. With the key `000102030405060708090a0b0c0d0e0f`, the block
`level=-60 pan=20* mute=0 low=0 mid=0 high=150` has the digest `b29423dda7fc8896`. Since a digest
covers the marks, marking or unmarking a field resends its block.

### Stale edits

A tablet can't `set` what it may be showing wrongly. It *catches up* with a change by acknowledging
a sync that was made after it, or by needing none. There are three locks, and a `set` that meets any
of them gets `refused stale`, even if it would change nothing.

- **After a recall,** or on a new connection, each block that the tablet has yet to receive is
  locked whole, with its recall-safe fields, until the tablet catches up. That includes a block
  whose own edit is still on its way back, so a recall may briefly lock a mix that it didn't change.
- **After someone else's change** to a field's value or mark, that field is locked until the tablet
  catches up, even if it's changed back. Any other connection counts, even with the same token, and
  so does each value that a recall moves. The rest of the block stays free, and a tablet's own edits
  lock nothing for it. This doesn't apply to a field that's recall-safe at the time of the `set`.
- **Until an update is seen,** a watching tablet can't change the recall-safe fields that others
  have changed (see Watching).

`others` keeps all these rules, for each level that it would move. A mix's connections are all
equal, old or new, so one that a tablet has given up on can edit for as long as it's open.

**Every tablet should watch.** Only watching protects recall-safe values. A tablet that doesn't can
overwrite someone else's change to one, and can miss a recall that was made while the field was
briefly unmarked.

### More me

`others BLOCK AMOUNT` adds AMOUNT to the level that the console has for every input of the tablet's
mix but BLOCK. Muted inputs and recall-safe levels move like the rest. An input at -900 is off and
stays off, and one that would go below -900 stops there. The master, the other fields and the marks
stay as they are. With inputs 1 to 3 on, at 100, -100 and -250:

    > others 1 -30
    ok
    block 2 level=-130 pan=0 mute=0 low=0 mid=0 high=0
    block 3 level=-280 pan=0 mute=0 low=0 mid=0 high=0
    sync 2

The first of these that applies is the reply, and then nothing moves:

| Reply | When |
|-|-|
| `refused no_such_block` | BLOCK isn't an input, from 1 to 64 |
| `refused bad_value` | AMOUNT isn't a whole number from -200 to 200, or a level would go above 100 |
| `refused stale` | a level would move that this tablet's `set` would be refused for |

It's one change, so it's saved whole, and no sync or update shows part of it. Everyone hears of each
level that moves as if this tablet had sent a `set` for it, so the tablet works out its recall-safe
levels itself after the `ok`.

### Watching

| Request | Reply |
|-|-|
| `watch`, once | `ok`, and the first update follows |
| `seen N` | none |

A tablet watches the recall-safe fields of its own mix, and an engineer every field of every mix,
for as long as the connection lasts. An update is a line for each field that the watcher is owed,
and then `update N`, counted from 1 apart from syncs. The line is `now BLOCK FIELD VALUE` for a
tablet, and `now MIX BLOCK FIELD VALUE` for an engineer, with `*` after a recall-safe value. Lines
go in order of mix, block and field, and give the console as it is when the update is made.

The watcher answers `seen N`. Its next update waits for that, so changes merge. A second `watch`, or
a `seen` for anything but the update on its way, gets `bye out_of_turn`.

- The first update has every watched field, even if that's none. No later one is empty.
- After that, a field is owed when another connection changes its value or its mark, even if it's
  changed back. An engineer is also owed each value that its own recall changes.
- A connection's own `set`, `others`, `safe` or `unsafe` neither makes a field owed to it nor
  cancels what is.
- A field that's no longer recall-safe is usually left to the tablet's syncs. But if the tablet last
  heard of it in an update, and its block is back to the digest that the tablet has, no sync will
  bring it. The next update then has a *correction*, such as `now 3 level -100` with no `*`. A
  tablet is only sent corrections once it has sent `have`.

So a tablet should show whatever the latest `block` or `now` line gave for a field, mark included.
If that has a `*`, its own accepted edits since then count too. When it reconnects, its `have`
should give the digests of what it shows.

A watching tablet's `set` on a recall-safe field gets `refused stale` while that field is owed to it
or is in an update that it has yet to answer, which starts at its `watch`. Only `seen` unlocks it.
If the field is unmarked instead, it's locked until the tablet has caught up, and has answered the
sync or the correction that takes its `*` away. The rest of its block isn't locked, and an
engineer's edits are never stale. Here the engineer pulls a singer's level down:

    > watch
    ok
    now 0 level -60*
    update 1
    > seen 1
    now 0 level -300*
    update 2
    > set 0 level -50
    refused stale
    > seen 2
    > set 0 level -290
    ok

Updates and syncs don't wait for each other's answers, and an update needs no `have`. One may arrive
between any two replies, but never inside a sync, and when both are due the sync goes first.

## When the disk fails or stalls

A change is saved before anyone hears of it, but replies, syncs and updates wait for a save for half
a second at most. If the save fails or overruns, the log says `the mixes aren't being saved`. Edits,
marks, recalls, syncs and updates then go on from memory with their usual answers, and a power
failure would lose those changes. Only the log says that edits aren't being saved, and no client is
told. A failed save is tried again each second. Once the disk has caught up with the console, the
log says `the mixes are being saved again`.

After an overrun, nobody waits for the disk, and `store` and `delete` get `refused cannot_save` at
once. That lasts until the disk has caught up, or has made one save in under half a second. The next
save is then waited for as usual, so saving resumes even while a fader keeps moving.

Saves are made one at a time, so a change that arrives during one waits for that and then for its
own. A save is usually one flush to the disk. But after every few megabytes the store, which is the
library that keeps the data, rewrites its journal, and a save then takes up to five. So every `ok`
is safe on a disk whose flushes take 90 ms or less. The store does nothing between saves.

The log goes to standard error, which may be a file on the same disk. The server's lines wait in
memory for a thread that writes them in order, so they may come late, and `kill -9` loses those that
are still waiting. The store is the exception. It writes its own lines, about disk failures and
large rewrites, during a save. So on a stalled log they can overtake others, and make that save
overrun.

## What's proved

These promises are proved for any number of clients and any order of events. Each is followed by
its limits.

1. **A recall leaves every recall-safe value and every mark alone,** and sets every other field from
   the scene. Storing that scene and finding it again are only tested.
2. **A sync has exactly the blocks whose digests differ** from those that the tablet last
   acknowledged, and changing a recall-safe value starts none. Whenever syncs are made, each tablet
   that's due one gets one. Making them after each change is only tested.
3. **Once a tablet stores and acknowledges a sync, its blocks have the console's digests,** as they
   were when the sync was made. This assumes that the tablet still held just what it last reported
   or acknowledged. Promise 5 covers one that also takes in updates.
4. **A tablet's `set` is refused as stale exactly when one of the three locks applies,** and then
   changes nothing. No line from a tablet changes a locked field, however it's parsed. Answering a
   sync or an update from before the change doesn't lift its lock, and nor does being sent the next.
   Catching up does, or for a watched field, answering an update from after the change. Other
   people's recall-safe values are only protected from a tablet that watches.
5. **A watching tablet ends up showing the console's values and marks,** once it has answered
   everything and nothing is due. This starts from a tablet that has reported truly and then
   watches. One that watches before it reports is only tested.
6. **No line from a performer changes another mix,** and no line from a client that hasn't signed in
   changes any. A tablet's syncs, its updates and the value that's looked up for its `get` all come
   from its own mix. That a token gets the right role is only tested.

Three more limits apply to all the proofs.

- They're about the rules. Unless they speak of a line, they stop short of parsing one and passing
  it to its rule. None covers writing out a reply, a sync or an update, the network, or what's on
  the disk. So **that changes are saved is only tested.**
- Syncs and the lock after a recall go by digests. The bytes that are digested are proved to cover
  every mark, and every value that isn't recall-safe. That any change to them alters the digest is
  only tested, and promises 2 to 5 rest on SipHash not colliding.
- Some assume that library code, such as the store, works as its authors say.

These smaller rules are proved too.

- A `set` changes one field's value, and `safe` or `unsafe` one field's mark, and nothing else.
- An `others` moves every level that it should or none, and is refused exactly as its table says,
  though checking its two numbers is only tested. It keeps the gap between any two of the other
  inputs unless one ends up off, and never turns on an input that's off or takes one above 100.
- A change is owed to exactly the watchers that "Watching" says. When a watcher's turn comes, it
  gets an update exactly if one is due, with just the fields that are owed or need a correction.
  Once it has answered and none is due, it has the console's value in each field that it watches.
  Giving it that turn is only tested.
- The server has a session for each signed-in tablet whose lines it's still taking, and no others.
  Noticing that a connection has ended is only tested.
- The client that's picked to leave a full server is the longest silent one of whichever role has
  the most. Keeping track of who is silent, and resetting that client, are only tested.
- The loop that serves clients never uses the store or opens a file, and its log lines go to a
  queue. That saving runs on another core, and is waited for half a second at most, is only tested.
- The server's own code only panics if a 64-bit counter runs out, or at nine calls of `panic`. Each
  of those states an assumption, which is checked at run time.

## What's only tested

- **The protocol.** Simulated tablets drop, reconnect, watch and race their edits against recalls,
  on quick, slow and stalled disks. Every line that the server sends is compared with a plain
  model's, and at every step each tablet that has acknowledged its sync is compared with the
  console. The rules alone also run against that model for hundreds of steps.
- **Digests.** One is compared with another implementation's, and each session has its own key.
- **Tokens.** Each performer's token reaches its own mix alone, and every token that's accepted at
  startup can sign in. A wrong token gets the same answer however close it is, and none is logged.
- **Saving.** Nobody hears of a change before it's on a working disk, and confirmed changes survive
  a power failure. A crash leaves all of a recall or an `others` on the disk, or none of it.
- **Bad disks.** Mixing goes on while the disk is stalled, full or failing. Saving resumes within
  two seconds of a stall while a fader moves, with flushes of up to 450 ms. No save overruns in the
  first minutes at 80 ms a flush, or in a rewrite at 90 ms. Nobody waits for a log on a stalled
  disk, though that test needs strace and is skipped where it can't run.
- **Starting and stopping.** A start that fails exits with 1, 2 or 3 as the table says. A shutdown
  ends within five seconds, and only exits with 0 if the console is on disk. Exit code 4 and the
  delay from a full pipe have only been tried by hand.
- **Fairness and limits.** Lines and updates take turns, a backlog stays out of memory, and a
  watcher that never answers holds up nobody. That it takes only a few kilobytes has only been
  measured by hand. The limits on connections, silence, unread replies and scenes are each tried
  from both sides. On real sockets, a script runs 256 tablets, and times pings while 700 other
  connections flood the server or watch it.

`stet prove --thorough` checks the proofs, and `stet test --thorough --scripts` runs the tests.
AGENTS.md says where things are in the code, and NOTES.md has the rules that a change has to keep.
