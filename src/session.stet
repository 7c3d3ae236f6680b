// One analyst's side of the conversation: what each line means, given the lines before it.
part commands

import cores
import server/rules
import server/saved_state
import ./batch { Batch }
import ./held_plan { HeldPlan }
import ./memory
import ./protocol { Command, Verb }
import ./refusal { Refusal, could_not_search }
import ./scan
import ./screens
import ./search/event/storm_search
import ./spread { Spread }
import ./state { RefusedLoss, State, database }
import ./study { Study }
import ./units { Name }

pub type Session {
  season: Name? = none,
  batch: Batch? = none,         // between SUBMIT and END
  study: Study? = none,         // in event mode
  held_plan: HeldPlan? = none,  // from PLAN until BOOK
  has_sent_command: Bool = false,
  has_mistyped: Bool = false,  // since the last EVENT
  pub readonly is_over: Bool = false,
}

pub fn Session.new() -> Session { Session {} }

// A blank line gets `nothing`, and so does a batch until its END. A plan can be too large to print
// at once, so it comes `in_pages`, from `next_page`.
pub type Reply = nothing | whole(Text) | in_pages

pub fn Session.respond(edit self, line: Str) -> Reply {
  // A change that failed, or that may not have been saved, is never answered with OK.
  claim if succeeds { saved_state.Database.change never failed }
  claim never uses saved_state.Database.change except [Session.run, Session.submit]

  // Nothing in a batch is carried out before its END.
  claim if old @batch is not none and not batch.is_end(line.words().list()) {
    saved_state.Database.change never called
  }

  words = line.words().list()
  if words.is_empty() { return :nothing }
  if @is_in_batch() { return @continue_batch(words) }

  verb = @read_verb(words[0])
  @leave_modes(verb)
  @run(protocol.parse_command(verb, words[1..]))
}

fn Session.continue_batch(edit self, words: [Str]) -> Reply {
  if batch.is_end(words) and @batch.take() is some(finished) { return :whole(@submit(finished)) }
  if batch.is_quit(words) {
    @batch = none
    @is_over = true
    return :whole(screens.closing(screens.unfinished_batch))
  }

  if edit @batch is some(open) { open.add_row(words) }
  :nothing
}

fn Session.read_verb(edit self, word: Str) -> Verb {
  verb = protocol.parse_verb(word) else {
    // An analyst's typo is forgiven. But a client that begins this way may be speaking another
    // protocol, so its later lines mustn't run.
    @is_over = not @has_sent_command
    @has_mistyped = true
    fail Refusal(:unknown, "HELP lists the commands")
  }

  @has_sent_command = true
  verb
}

// This comes before the arguments are read, so that if a script fails to switch seasons or storms,
// its later lines don't change the one that it meant to leave.
fn Session.leave_modes(edit self, verb: Verb) {
  if verb is :new | :use { @season = none }
  if verb is :new | :use | :event { @study = none }
  if verb is :new | :use | :plan { @held_plan = none }
  if verb is :event { @has_mistyped = false }
}

pub fn Session.is_in_batch(self) -> Bool { @batch is not none }

// Returns the next part of the reply to PLAN, or none if there's no more to send.
pub fn Session.next_page(edit self) -> Text? {
  edit held = @held_plan else return none
  held.next_page()
}
