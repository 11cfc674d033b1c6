// Plays a conversation from its first message to its last.
import ./conversations { Conversation }
import ./encoding { Context }
import ./examples { Example }
import ./formulas { Echo }
import ./values { Value }

pub data Transcript {
  conversation: read Conversation,
  examples: List<Example>,  // one for each step
}

pub fn play(conversation: Conversation) -> Transcript {
  var examples = List<Example>()
  for at, step in conversation.steps {
    var echoed = Map<Echo, Value>()
    for echo, source in conversation.sources[at] {
      echoed[echo] = examples[source.step].pieces[source.field].value
    }

    context = Context { step, echoed }
    examples.push(Example(context, context.encode()))
  }

  Transcript { conversation, examples }
}
