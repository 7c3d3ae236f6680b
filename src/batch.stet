// The losses that arrive between SUBMIT and END. They're entered together or not at all, so a
// fault is kept until END, and the lines after it aren't taken for commands.
import ./protocol
import ./refusal { Refusal }
import ./state { Entry, max_losses_per_season }

pub type Batch { entries: List<Entry> = [], fault: Refusal? = none }

pub fn Batch.new() -> Batch { Batch {} }

pub fn is_end(words: [Str]) -> Bool { words is [word] and word.equals_no_case_ascii("END") }

pub fn Batch.add_row(edit self, words: [Str]) {
  if @fault is not none { return }

  @add_entry(words) catch refusal { @fault = refusal.in_row(@entries.size + 1) }
}

fn Batch.add_entry(edit self, words: [Str]) {
  if @entries.size >= max_losses_per_season {
    fail Refusal(:full, "a batch can have {max_losses_per_season} losses")
  }

  [reference, storm, hour, amount] = words else fail Refusal(:usage, protocol.Verb.loss.arguments)
  @entries.push(protocol.parse_entry(reference, storm, hour, amount))
}

pub fn Batch.finish(take self) -> List<Entry> {
  if @fault is some(refusal) { fail refusal }
  @entries
}
