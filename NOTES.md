# Notes

## Open questions about the spec
None.

## Rules that must always hold
1. A recall never moves a field that's marked recall-safe, and sets every other one from the scene.
2. A block is sent only when its digest differs from the last one that the tablet acknowledged, and
   changing a recall-safe value never causes that. A watcher's update isn't a resend.
3. Once a tablet acknowledges a sync, it has what the console had when that sync was made, in every
   field that isn't recall-safe. If the console has changed since, the next sync follows at once.
4. A tablet's edit to a block that it hasn't yet received since a recall is refused, and changes
   nothing.
5. A tablet never overwrites someone else's change before it has heard of it. For a field that isn't
   recall-safe, it has to acknowledge a sync that was made after the change, or need none. For one
   that is, a watching tablet has to answer an update that has the change.
6. Once a watcher has answered everything and nothing is due, its last word on each field that it
   watches is the console's value. A watching tablet's is the console's value and mark, for every
   field of its mix. A last word is from the latest `block` or `now` line that gives the field, and
   from the client's own accepted edits since, which for a tablet only count if that line had a `*`.
7. A performer can't change anybody else's mix, and hears nothing of one.
8. `others` moves every level that it should or none, and no sync or update shows part of it. The
   levels all move by the same amount, except those that stop at -900. It never turns on an input
   that's off.
9. Whatever the disk does, log included, nobody's mixing waits more than half a second for a save.
   That's for each save, so a change that arrives during one may wait for the rest of it, and then
   for its own.
10. On a disk that saves within that time, a change that got `ok` survives a power failure.
11. A late save never undoes a later one, and the disk never holds part of a recall or an `others`.
12. A watcher that never answers holds up nobody, and doesn't grow the server's memory without
    bound.

## Other rules that a user would notice
- Until a tablet has caught up with a recall, it may edit a block that the recall didn't change, if
  it has acknowledged what the console holds there and the block isn't in a sync that's on its way.
  So a fader's first move there is accepted, and its second is refused.
- A tablet is only found to need no sync when syncs are made, so a `set` in the same write as the
  `ack` may still be refused.
- A `set` that's stale and also has a value out of range gets `refused bad_value`.
- An `ack` or a `seen` without a number isn't a command.
- When there are more updates due than the server can make at once, tokens take turns, as they do
  with their lines. Changes go on merging into an update until its turn comes.
- A client that has finished sending may be closed before its sync or its update is made.
- The lines that the server has read are carried out even if their client has hung up, and it keeps
  its place until then. They're dropped at a shutdown, or if the server resets that client.
- There's room for 1,000 scenes. A name is one printable word of up to 64 bytes. A `store` takes the
  console as it is when its turn comes, and replaces any scene of that name.
- A scene that's deleted or replaced stays in the data files until the journal is next rewritten.
- If a save ends in time after an overrun, and the next overruns again, people wait half a second
  for that one too. The log says nothing new, since saving hadn't resumed.
- When the server has its 768 connections, one more resets the longest silent connection of whoever
  has the most: one mix, the engineers, or the clients that haven't signed in. Silence is counted
  here from the client's last whole line.
- A sync or an update starts a silent client's five minutes again, but it's only sent one of each.
  So a tablet lasts ten at most, or fifteen if it watches, and a watching engineer ten.
- A client is reset if it reads nothing of what's waiting for 30 seconds, or falls 256 KiB behind
  (16 MiB for an engineer).
