// Why a command was understood but not carried out. The case's name is sent to the client.
pub type Refusal =
  | no_such_mix
  | no_such_block
  | no_such_field
  | bad_value
  | bad_name
  | no_such_scene
  | too_many_scenes
  | cannot_save
  | bad_report
  | stale
