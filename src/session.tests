const key: SessionKey = [7; 16]

fn sent_blocks(sync: Sync?) -> List<Int> {
  blocks = sync?.blocks else panic("no sync was sent")
  var numbers = List<Int>()
  for number, block in blocks {
    if block is not none { numbers.push(number) }
  }

  numbers
}

fn session_in_step_with(mix: Mix) -> Session {
  var session = Session(key, 0)
  session.report(digests_of(key, mix))
  expect sent_blocks(session.next_sync(mix)) == []
  session.acknowledge(1)
  session
}

test "the first sync has the blocks that the tablet lacks or has wrong" {
  var session = Session(key, 0), held = digests_of(key, Mix())
  expect session.next_sync(Mix()) is none

  held[0] = none
  held[64] = 1
  session.report(held)
  expect sent_blocks(session.next_sync(Mix())) == [0, 64]
}

test "changes wait for the acknowledgment, and one that's undone meanwhile is sent again" {
  var mix = Mix(), session = session_in_step_with(mix)
  expect session.next_sync(mix) is none

  mix.blocks[3].set(:pan, 9)
  expect sent_blocks(session.next_sync(mix)) == [3]

  mix.blocks[3] = Block()
  mix.blocks[4].set(:mute, 1)
  expect session.next_sync(mix) is none
  session.acknowledge(2)
  expect sent_blocks(session.next_sync(mix)) == [3, 4]
}

test "a second report or a stray acknowledgment is out of turn" {
  var session = session_in_step_with(Mix())
  expect session.report([none; block_count]) fails OutOfTurn {}
  expect session.acknowledge(each(0, 1, 2)) fails OutOfTurn {}
}
