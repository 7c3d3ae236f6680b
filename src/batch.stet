// The losses that arrive between SUBMIT and END. They're entered together or not at all, so a
// fault is kept until END, and the lines after it aren't taken for commands, apart from a lone
// QUIT.
import ./memory { Room }
import ./protocol
import ./refusal { Refusal }
import ./state { max_losses_per_season }
import ./units { Entry }

pub type Batch { entries: List<Entry> = [], fault: Refusal? = none, pub readonly room: Room }

pub fn Batch.new() -> Batch { Batch { room: Room.for_batch() } }

pub fn is_end(words: [Str]) -> Bool { words is [word] and word.equals_no_case_ascii("END") }

pub fn is_quit(words: [Str]) -> Bool { words is [word] and word.equals_no_case_ascii("QUIT") }

pub fn Batch.add_row(edit self, words: [Str]) {
  if @fault is not none { return }

  row = @entries.size + 1
  @add_entry(words) catch refusal { @fault = refusal.in_row(row) }
}

fn Batch.add_entry(edit self, words: [Str]) {
  if @entries.size >= max_losses_per_season {
    fail Refusal(:full, "a batch can have {max_losses_per_season} losses")
  }

  [reference, storm, hour, amount] = words else fail Refusal(:usage, protocol.Verb.loss.arguments)
  @entries.push(protocol.parse_entry(reference, storm, hour, amount))
  @room.count_rows(@entries.size)
}

pub fn Batch.finish(self) -> [Entry] {
  if @fault is some(refusal) { fail refusal }
  @entries
}
