// Judges a simulation. It gives the model each line in the order that the server took them up, so
// that however the peers race, there's exactly one right answer to each.
import fake_net { Traffic }
import test_peers
import ./block { Parameter }
import ./model { Follower, Model, ModelSync, ModelUpdate, Place }
import ./tablet { View }

const field_names: List<Text> = ["level", "pan", "mute", "low", "mid", "high"]

pub fn token_of(role: Str) -> Text { "the-token-of-{role}" }

// `served` has the client of each line that was carried out, counting from 1 as they were accepted.
// `updated` has each that was sent an update.
pub data Round { served: List<Int>, updated: List<Int>, traffic_so_far: Int }

pub data Recording {
  traffic: List<Traffic> = [],
  rounds: List<Round> = [],
  is_strained: Bool = false,                  // A round may stop after one update.
  stalls_after: Text? = none,                 // The disk stalls once this scene has been stored.
  reports: Map<Int, Map<Int, View>> = Map(),  // what each connection's tablet held when it reported
}

data Transcript {
  unread: List<u8> = [],
  expected: Text = "",
  sent: List<u8> = [],
  has_ended: Bool = false,
}

type Referee {
  model: Model = Model {},
  transcripts: Map<Int, Transcript> = Map(),
  accepted: List<Int> = [],
}

fn number_in(word: Str) -> Int { word.to_int() else panic("not a number: {word}") }

fn field_in(word: Str) -> Int { field_names.find(word) else panic("not a field: {word}") }

fn place_of(mix: Str, number: Str, field: Str) -> Place {
  Place { mix: number_in(mix) - 1, number: number_in(number), field: field_in(field) }
}

// Returns the reply. A welcome is cut short before its key, which is random.
fn Referee.answer(edit self, connection: Int, line: Str, recording: Recording) -> Text {
  match line.words().list() {
    ["hello", token] => {
      mix = token.strip_prefix(token_of("mix")) else return "ready\n"
      @model.followers[connection] = Follower { mix: number_in(mix) - 1 }
      return "mix {mix} key \n"
    }
    ["have", ..] => {
      @model.followers[connection].held = recording.reports[connection]
      return ""
    }
    ["ack", _] => {
      @model.acknowledge(connection)
      return ""
    }
    ["watch"] => @model.watch(connection)
    ["seen", _] => {
      @model.see(connection)
      return ""
    }
    ["get", number, field] => {
      mix = @model.followers[connection].mix
      return "value {@model.value(Place { mix, number: number_in(number), field: field_in(field) })}\n"
    }
    ["set", number, field, value] => {
      is_accepted = @model.edit_from_tablet(
        connection,
        number_in(number),
        field_in(field),
        i16(number_in(value)),
      )
      if not is_accepted { return "refused stale\n" }
    }
    ["others", named, amount] =>
      return "{@model.others(connection, number_in(named), number_in(amount))}\n"
    ["set", mix, number, field, value] =>
      @model.set(connection, place_of(mix, number, field), i16(number_in(value)))
    ["safe", mix, number, field] => @model.mark(connection, place_of(mix, number, field), true)
    ["unsafe", mix, number, field] => @model.mark(connection, place_of(mix, number, field), false)
    ["store", name] => {
      reply = @model.store(name)
      if reply == "ok" and recording.stalls_after == name { @model.disk = :stalled(@model.console) }
      return "{reply}\n"
    }
    ["recall", name] => @model.recall(name)
    else => panic("the referee doesn't know this line: {line}")
  }

  "ok\n"
}

fn Referee.watch(edit self, event: Traffic) {
  edit transcript = @transcripts.get_or_insert(event.connection, Transcript {})
  match (event.side, event.kind) {
    (:server, :accepted) => @accepted.push(event.connection)
    (:server, :received(bytes, _)) => transcript.unread.extend(bytes)
    (:server, :sent(bytes)) => transcript.sent.extend(bytes)
    (:client, :reset | :closed) => transcript.has_ended = true
    else => {}
  }
}

fn Referee.carry_out_line(edit self, client: Int, recording: Recording) {
  connection = @accepted[client - 1]
  line = test_peers.read_line(edit @transcripts[connection].unread) else panic("no line had come")
  reply = @answer(connection, line.utf8_lossy(), recording)
  @transcripts[connection].expected.add(reply)
}

fn written(parameter: Parameter) -> Text {
  "{parameter.value}{if parameter.is_safe { "*" } else { "" }}"
}

fn lines_of(sync: ModelSync) -> Text {
  var lines = ""
  for number, block in sync.blocks {
    lines.add("block {number}")
    for at, parameter in block.parameters { lines.add(" {field_names[at]}={written(parameter)}") }

    lines.add("\n")
  }

  "{lines}sync {sync.number}\n"
}

fn lines_of_update(update: ModelUpdate, is_for_engineer: Bool) -> Text {
  var lines = ""
  for place, parameter in update.parameters {
    mix = if is_for_engineer { "{place.mix + 1} " } else { "" }
    lines.add("now {mix}{place.number} {field_names[place.field]} {written(parameter)}\n")
  }

  "{lines}update {update.number}\n"
}

fn Referee.send_updates(edit self, round: Round, is_strained: Bool) {
  for client in round.updated {
    connection = @accepted[client - 1]
    update = @model.make_update(connection) else panic("no update was due")
    lines = lines_of_update(update, @model.onlookers[connection].mix is none)
    @transcripts[connection].expected.add(lines)
  }

  // Unless the round ran out of time, it has left no update due.
  if is_strained and not round.updated.is_empty() { return }
  for connection in @model.onlookers.keys() {
    if not @transcripts[connection].has_ended { expect @model.make_update(connection) is none }
  }
}

fn without_key(sent: Str) -> Text {
  (start, rest) = sent.cut_text(" key ")
  key_and_rest = rest else return sent
  "{start} key {key_and_rest[min(32, key_and_rest.size)..]}"
}

// Expects that the server carried out every line that it read, and sent each connection just what
// the model says, all of it unless the client hung up.
// Returns the model as the recording leaves it.
pub fn judge(recording: Recording) -> Model {
  var referee = Referee {}, watched = 0
  for round in recording.rounds {
    for event in recording.traffic[watched..round.traffic_so_far] { referee.watch(event) }
    watched = round.traffic_so_far
    for client in round.served { referee.carry_out_line(client, recording) }
    for connection, sync in referee.model.end_round() {
      referee.transcripts[connection].expected.add(lines_of(sync))
    }

    referee.send_updates(round, recording.is_strained)
  }

  for connection, transcript in referee.transcripts {
    expect not transcript.unread.has('\n')
    sent = without_key(transcript.sent.utf8_lossy())
    if transcript.has_ended {
      expect sent == transcript.expected.first_bytes(sent.size)
      referee.model.disconnect(connection)
    } else {
      expect sent == transcript.expected
    }
  }

  referee.model
}
