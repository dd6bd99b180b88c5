# Notes

## Open questions about the spec
None.

## Rules that must always hold
1. A recall never moves a field that's marked recall-safe, and sets every other one from the scene.
2. Changing a recall-safe field never causes a resend. A watcher's update isn't one.
3. Once a tablet acknowledges a sync, it has what the console has in every field that isn't
   recall-safe.
4. A block is sent only when its digest differs from the last one that the tablet acknowledged.
5. A tablet's edit to a block that it hasn't yet received since a recall is refused, and changes
   nothing.
6. A performer can't change anybody else's mix.
7. Whatever the disk does, log included, nobody's mixing waits more than half a second for a save.
   That's for each save, so a change that arrives during one may wait for the rest of it, and then
   for its own.
8. On a disk that saves within that time, a change that got `ok` survives a power failure.
9. A late save never undoes a later one, and the disk never holds half a recall.
10. Once a watcher has answered its updates and is owed nothing, the lines that it was sent and its
    own accepted requests, taken in order, give it the console's value in every field that it
    watches.
11. A watching tablet never overwrites someone else's change to a recall-safe field before it has
    seen that change. Once the field is unmarked, rule 17 takes over.
12. A performer hears nothing of anybody else's mix.
13. A watcher that never answers holds up nobody, and doesn't grow the server's memory without
    bound.
14. `others` moves every level that it should, or none. It's saved whole, and no sync or update
    shows part of it.
15. `others` keeps the balance: the levels that it moves all move by the same amount, except those
    that stop at -900.
16. `others` never turns on an input that's off.
17. A tablet never overwrites someone else's change to a field that isn't recall-safe before
    catching up with it: it acknowledges a sync that was made after the change, or needs none.
18. Once a watching tablet has answered everything and nothing is due, its last word on each field
    of its mix is the console's value and mark. That's from the latest `block` or `now` line that
    gives the field, and if that has a `*`, from the tablet's own accepted edits since.

## Other rules that a user would notice
- Marking or unmarking a field resends its block, since the tablet needs the marks for its digests.
- A scene holds values and not marks. A recall follows the marks as they are at that moment.
- A tablet that has just connected is treated as having missed a recall, and its report counts as
  an acknowledgment.
- Until a tablet has caught up with a recall, it may edit a block that the recall didn't change, if
  it has acknowledged what the console holds there and the block isn't in a sync that's on its way.
  So a fader's first move there is accepted, and its second is refused.
- After a recall, edits are refused by the block, so a recall-safe field is locked with the rest of
  its block.
- A tablet that doesn't watch isn't told when someone else changes a recall-safe field. It can ask
  for the one value.
- A watcher is owed a field that it watches when another connection changes its value or its mark,
  even one with the same token, and even if it's changed back. An engineer is also owed each value
  that its own recall changes.
- A watching tablet's `set` on a recall-safe field is refused while that field is owed to it, or is
  in an update that it has yet to answer. That starts at its `watch`, and covers a `set` that would
  change nothing.
- A tablet that watches is only sent corrections once it has sent `have`, since until then it isn't
  known which blocks its first sync will have.
- Only a level that `others` would move can make it stale. So the master, the named input and the
  inputs that are off never do, and an amount of 0 is always accepted.
- An `others` that's stale and would also take a level above 100 gets `refused bad_value`.
- When there are more updates due than the server can make at once, tokens take turns, as they do
  with their lines. Changes go on merging into an update until its turn comes.
- As with a sync, a client that has finished sending may be closed before its update is made.
- A `seen` from a client that doesn't watch is out of turn. As with `ack`, one without a number
  isn't a command.
- An acknowledgment stands for the console as it was when that sync was made. If the console has
  changed since, the next sync follows at once.
- Once a tablet has caught up with the latest recall, edits are only refused by the field. Between
  two accepted edits of one field, the later one wins.
- For rule 17, each value that a recall moves counts as someone else's change, and so does a change
  from another connection with the same token. The lock covers a `set` that would change nothing.
- A tablet is only found to need no sync when syncs are made, so a `set` in the same write as the
  `ack` may still be refused.
- There's room for 1,000 scenes. A name is one printable word of up to 64 bytes, and `store`
  replaces a scene whose name has exactly the same bytes.
- If a save ends in time after an overrun, and the next overruns again, people wait half a second
  for that one too. The log says nothing new, since saving hadn't resumed.
- A scene that's deleted or replaced stays in the data files until the journal is next rewritten.
- A shutdown also exits with 1 if the mixes are saved, but an `unconfirmed` store or delete is still
  stuck on its way to the disk.
- The lines that the server has read are carried out even if their client has hung up, and it keeps
  its place until then. They're dropped at a shutdown, or if the server resets that client.
- A `store` takes the console as it is when its turn comes.
- There's room for 768 connections. One more resets the longest silent connection of whoever has
  the most: one mix, the engineers, or the clients that haven't signed in.
- A sync or an update starts a silent client's five minutes again, but it's only sent one of each.
  So a tablet lasts ten at most, or fifteen if it watches, and a watching engineer ten. In a full
  server, silence is counted from the client's last whole line.
- A client is reset if it reads nothing of what's waiting for 30 seconds, or falls 256 KiB behind
  (16 MiB for an engineer).
