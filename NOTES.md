# Notes

## Open questions about the spec
- **Can a tablet edit a block that a recall didn't change?** Such a block is never sent again, so
  to wait for it would lock it for good. The edit is accepted if the tablet has acknowledged what
  the console now holds in that block, and the block isn't in a sync that's on its way. So
  until it has caught up, a fader's first move there is accepted and its second is refused. The
  alternative is to refuse both, and keep the whole mix locked for that time.
- **Can a tablet edit a recall-safe field in a block that it's still waiting for?** The spec refuses
  edits by the block, so that's refused too, until the tablet acknowledges the sync. The
  alternative is to accept it, so that a singer can always turn their own level down.
- **How does a tablet learn that someone else changed a recall-safe field?** That mustn't cause a
  resend, so it isn't told. It can ask for the one value.
- **What if the console changes while a sync is on its way?** The acknowledgment stands for the
  console as it was when that sync was made, and the next sync follows at once.
- **Should mixing wait for a slow disk?** Every client waits for each save, with no time limit. So
  a disk that hangs stops all edits, recalls and syncs, and a shutdown too, and a script that stores
  many scenes at once holds everyone up until it's done. The alternative is to save in the
  background, and then a power failure could lose a change that had got `ok`.
- **Should a shutdown that can't save report a failure?** If the disk is still failing, the unsaved
  changes are lost and the exit code is 0. The alternative is to say so in the log and exit with 1.
- **Should one token's load be limited?** A performer's token can open all the free connections and
  flood them, which delays everyone by about a second at a time. A limit for each token would stop
  that, but would have to allow for a tablet that reconnects in a burst.

## Rules that must always hold
1. A recall never moves a field that's marked recall-safe, and sets every other one from the scene.
2. Changing a recall-safe field never causes a resend.
3. Once a tablet acknowledges a sync, it has what the console has in every field that isn't
   recall-safe.
4. A block is sent only when its digest differs from the last one that the tablet acknowledged.
5. A tablet's edit to a block that it hasn't yet received since a recall is refused, and changes
   nothing.
6. A performer can't change anybody else's mix.

## Other rules that a user would notice
- Marking or unmarking a field resends its block, since the tablet needs the marks for its digests.
- A scene holds values and not marks. A recall follows the marks as they are at that moment.
- A tablet that has just connected is treated as having missed a recall, and its report counts as
  an acknowledgment.
- No block is stale once a tablet has caught up with the latest recall. Between two edits of one
  field, the later one wins.
- There's room for 1,000 scenes. A name is one printable word of up to 64 bytes, and `store`
  replaces a scene whose name has exactly the same bytes.
- A change is on disk before it's confirmed. If the disk is full or reports an error, mixing and
  recalls go on from memory and still get `ok`, the log says so, and the save is tried again each
  second and at a shutdown. Those changes are lost if the server stops before it succeeds.
- There's room for 768 connections. One more resets the longest silent connection of whoever has
  the most: one mix, the engineers, or the clients that haven't signed in.
- A sync starts a silent tablet's five minutes again, but it's only sent one, so it lasts ten at
  most. In a full server, silence is counted from the client's last whole line.
- A client is reset if it reads nothing of what's waiting for 30 seconds, or falls 256 KiB behind
  (16 MiB for an engineer).
