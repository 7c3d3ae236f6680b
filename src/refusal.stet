// Why a command was refused. The client gets "ERR", the reason's name and the message.

pub type Reason =
  | unknown  // There's no such command.
  | usage    // The arguments are malformed or out of range.
  | missing  // Something that the command names or needs isn't there.
  | exists   // The name is taken, or a storm's differs only in case from another's.
  | overlap  // Two layers, or two windows, would overlap.
  | early    // A window would start before its storm's first loss.
  | final    // It would change a storm that has been confirmed.
  | stale    // The cover or the losses have changed since the analyst saw them.
  | busy     // A search or a change was canceled, or the server had no time for it.
  | full     // A quota has been reached, or memory is short.

pub data Refusal { reason: Reason, message: Text }

pub fn Refusal.new(reason: Reason, take message: Text) -> Refusal { Refusal { reason, message } }

// Says which row of a batch was at fault, counting from 1.
pub fn Refusal.in_row(self, row: Int) -> Refusal { Refusal(@reason, "row {row}: {@message}") }

pub fn could_not_search() -> Refusal { Refusal(:busy, "the search couldn't run, so try again") }
