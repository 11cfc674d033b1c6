// Plays a conversation from its first message to its last.
import ./checking { Mistake }
import ./conversations { Conversation }
import ./encoding { Context }
import ./examples { Example }
import ./formulas { Echo }
import ./values { Value }

pub data Transcript {
  conversation: read Conversation,
  examples: List<Example>,  // one for each step, up to the first that's wrong
  mistake: Mistake? = none,
}

// Stops at a wrong message, since those after it would be judged by values that can't be trusted.
pub fn play(conversation: Conversation) -> Transcript {
  var examples = List<Example>()
  for at, step in conversation.steps {
    var echoed = Map<Echo, Value>()
    for echo, source in conversation.sources[at] {
      echoed[echo] = examples[source.step].pieces[source.field].value
    }

    context = Context { step, echoed }
    if step.hex is some(wire) {
      match take checking.check(context, wire) {
        :right(example) => examples.push(example)
        :wrong(mistake) => return Transcript { conversation, examples, mistake }
      }
    } else {
      examples.push(Example.build(context))
    }
  }

  Transcript { conversation, examples }
}
