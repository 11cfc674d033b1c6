// Finds the message that each echo comes from, which is the latest earlier one to go by its name.
import ./conversations { Step }
import ./formulas { Echo }
import ./problems { Problem }

// The positions of a step in its conversation, and of a field in that step.
pub data Source { step: Size, field: Size }

pub spec fn look_back(sources: [Map<Echo, Source>]) -> Bool {
  every at, of_step in sources {
    every _, source in of_step { source.step < at }
  }
}

// Returns the sources of each step's echoes.
pub fn resolve(steps: [Step]) -> List<Map<Echo, Source>> {
  claim if succeeds { result.size == steps.size and look_back(result) }

  var sources = List<Map<Echo, Source>>(), latest = Map<Text, Size>()
  for at, step in steps {
    invariant sources.size == at and look_back(sources)
    invariant every _, earlier in latest { earlier < at }

    if step.label is some(label) and latest.has(label) {
      fail step.place.problem("two messages are labeled {label}")
    }

    sources.push(resolve_step(steps, at, latest))
    latest["previous"] = at
    for name in names_of(step) { latest[name] = at }
  }

  sources
}

fn names_of(step: Step) -> List<Text> {
  var names: List<Text> = [step.message.name, step.message.sender]
  if step.message.frame is some(frame) { names.push(frame) }
  if step.label is some(label) { names.push(label) }
  names
}

fn resolve_step(steps: [Step], at: Size, latest: Map<Text, Size>) -> Map<Echo, Source> {
  claim if succeeds {
    every echo, source in result { latest.get(echo.message) == source.step }
  }

  var sources = Map<Echo, Source>()
  for position, field in steps[at].layout.fields {
    for input in field.inputs() {
      :echo(echo) = input else continue
      step = latest.get(echo.message)
        else fail refuse(steps[at], position, echo, why_not_earlier(echo.message, steps[at + 1..]))

      message = steps[step].message
      echoed = message.positions.get(echo.field) else fail refuse(
        steps[at],
        position,
        echo,
        "{message.name} has no field named {echo.field}",
      )

      sources[echo] = Source { step, field: echoed }
    }
  }

  sources
}

fn why_not_earlier(name: Text, later_steps: [Step]) -> Text {
  later = later_steps.first_where(step => names_of(step).has(name))
    else return "no earlier message goes by the name {name}"

  "that's in a later message, on line {later.place.line}"
}

fn refuse(step: Step, field: Size, echo: Echo, reason: Str) -> Problem {
  step.place.problem("{step.field_name(field)} refers to {echo.message}.{echo.field}, but {reason}")
}
