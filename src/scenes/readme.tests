// The examples in README.md.
import server/scenarios
import ../main { send, with_server }

with scenarios

const readme: [u8] = embed "../../README.md"

test "the README's examples run as shown, from an empty data folder" {
  text = readme.utf8() else panic("it's text")
  examples = text.split_text("```\n").filter(block => block.starts_with("> "))
  expect examples.size == 2

  with_server(() => {
    for example in examples {
      var transcript = ""
      for line in example.lines() {
        typed = line.strip_prefix("> ") else continue
        transcript.add("{line}\n")
        reply = send("ann", typed)
        if not reply.is_empty() { transcript.add("{reply}\n") }
      }

      expect transcript == example
    }
  })
}
