// Why a command is refused. The round and the game both fail with it, and the game words it.
pub type Refusal =
  | not_a_command
  | no_such_line
  | no_switch
  // The line is named as the player typed it, which may be from its other end.
  | already_set(line: Text, is_closed: Bool)
  | out_of_time
  | round_is_over
  | nothing_to_undo
  | no_such_grid
  | not_loaded(file: Text, reason: Text)
  | not_exported(file: Text, reason: Text)
