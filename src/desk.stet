// The console's live state, called the desk: every monitor mix, and every block in each.

import ./block { Block, Edit }

pub const mix_count = 32
pub const block_count = 65  // Block 0 is a mix's master, and the rest are its 64 inputs.

// Mixes are numbered from 1 on the wire, and from 0 here.
pub type MixIndex = Int where 0 <= it < mix_count
pub type BlockNumber = Int where 0 <= it < block_count

pub data Mix { blocks: [Block; block_count] }

pub fn Mix.new() -> Mix { Mix { blocks: [Block(); block_count] } }

pub data Desk { mixes: [Mix; mix_count] }

pub fn Desk.new() -> Desk { Desk { mixes: [Mix(); mix_count] } }

pub fn Desk.block(self, mix: MixIndex, number: BlockNumber) -> Block { @mixes[mix].blocks[number] }

pub fn Desk.apply(edit self, mix: MixIndex, number: BlockNumber, change: Edit) {
  @mixes[mix].blocks[number].apply(change)
}
