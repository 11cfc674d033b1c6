// Plays a conversation from its first message to its last.
import ./checking { Mistake }
import ./conversations { Conversation, Step }
import ./echoes { Source }
import ./encoding { Context }
import ./examples { Example }
import ./formulas { Echo }
import ./meanings
import ./values { Value }

// All that's printed comes from a transcript.
pub type Transcript {
  pub readonly conversation: read Conversation,
  pub readonly examples: List<Example>,  // one for each step, up to the first that's wrong
  pub readonly mistake: Mistake? = none,
}
  // Each example is a right message, given those before it, and is its step's hex if that has any.
  claim follows(@examples, @conversation)
  // It only ends early at a mistake in a step's hex.
  claim if @mistake is none {
    @examples.size == @conversation.steps.size
  } else {
    @conversation.steps.get(@examples.size) is some(step) and step.hex is not none
  }

spec fn follows(examples: [Example], conversation: Conversation) -> Bool {
  examples.size <= conversation.steps.size and every at, example in examples {
    comes_next(example, examples[..at], conversation.steps[at], conversation.sources[at])
  }
}

spec fn comes_next(
  example: Example,
  earlier: [Example],
  step: Step,
  sources: Map<Echo, Source>,
) -> Bool {
  (step.hex is none or step.hex == example.wire) and any echoed: Map<Echo, List<Value>> {
    are_echoes(echoed, sources, earlier)
      and meanings.is_right(example.pieces, example.shape, Context { step, echoed })
  }
}

spec fn are_echoes(
  echoed: Map<Echo, List<Value>>,
  sources: Map<Echo, Source>,
  earlier: [Example],
) -> Bool {
  every echo, values in echoed {
    sources.get(echo) is some(source)
      and earlier.get(source.step) is some(example)
      and example.has_values(source.field, values)
  }
}

// Stops at a wrong message, since those after it would be judged by values that can't be trusted.
pub fn play(conversation: Conversation) -> Transcript {
  claim if succeeds { identical(result.conversation, conversation) }

  var examples = List<Example>()
  for at, step in conversation.steps {
    invariant examples.size == at and follows(examples, conversation)

    context = Context { step, echoed: echoed_values(conversation.sources[at], examples) }
    if step.hex is some(wire) {
      match take checking.check(context, wire) {
        :right(example) => examples.push(example)
        :wrong(mistake) => return Transcript { conversation, examples, mistake }
      }
    } else {
      examples.push(Example.build(context))
    }
  }

  Transcript { conversation, examples }
}

pub fn Transcript.context(self, at: Size) -> Context {
  echoed = echoed_values(@conversation.sources[at], @examples)
  Context { step: @conversation.steps[at], echoed }
}

fn echoed_values(sources: Map<Echo, Source>, earlier: [Example]) -> Map<Echo, List<Value>> {
  claim are_echoes(result, sources, earlier)

  var echoed = Map<Echo, List<Value>>()
  for echo, source in sources { echoed[echo] = earlier[source.step].values_of(source.field) }

  echoed
}
