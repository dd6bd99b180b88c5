# Notes

## Open questions about the spec
- **Can a tablet edit a block that a recall didn't change?** Such a block is never sent again, so
  to wait for it would lock it for good. The edit is accepted if the tablet has acknowledged what
  the console now holds in that block.
- **Can a tablet edit a recall-safe field in a block that it's still waiting for?** The spec refuses
  edits by the block, so that's refused too, until the tablet acknowledges the sync.
- **How does a tablet learn that someone else changed a recall-safe field?** That mustn't cause a
  resend, so it isn't told. It can ask for the one value.
- **What if the console changes while a sync is on its way?** The acknowledgment stands for the
  console as it was when that sync was made, and the next sync follows at once.

## Rules that must always hold
1. A recall never moves a field that's marked recall-safe, and sets every other one from the scene.
2. Changing a recall-safe field never causes a resend.
3. Once a tablet acknowledges a sync, it has what the console has in every field that isn't
   recall-safe.
4. A block is sent only when its digest differs from the last one that the tablet acknowledged.
5. A tablet's edit to a block that it hasn't yet received since a recall is refused, and changes
   nothing.
6. A performer can't change anybody else's mix.
