// Finds the message that each echo comes from, which is the latest earlier one to go by its name.
import ./conversations { Step }
import ./formulas { Echo }
import ./layouts { Field }
import ./names
import ./problems { Problem }

// The positions of a step in its conversation, and of a field in that step.
pub data Source { step: Size, field: Size }

pub spec fn look_back(sources: [Map<Echo, Source>]) -> Bool {
  every at, of_step in sources {
    every _, source in of_step { source.step < at }
  }
}

// Each source is the named field, in the latest earlier message that goes by the echo's name.
pub spec fn are_sources(sources: [Map<Echo, Source>], steps: [Step]) -> Bool {
  sources.size <= steps.size and every at, of_step in sources {
    every echo, source in of_step { is_source(source, echo, steps[..at]) }
  }
}

pub spec fn is_source(source: Source, echo: Echo, earlier: [Step]) -> Bool {
  is_latest(source.step, echo.message, earlier)
    and earlier[source.step].layout.fields.get(source.field) is some(field)
    and field.name == echo.field
}

spec fn is_latest(at: Size, name: Text, steps: [Step]) -> Bool {
  at < steps.size
    and goes_by(steps[at], name)
    and every later in at + 1..steps.size { not goes_by(steps[later], name) }
}

spec fn goes_by(step: Step, name: Text) -> Bool {
  message = step.message
  name == "previous"
    or name == message.name
    or name == message.sender
    or message.frame == name
    or step.label == name
}

// Returns the sources of each step's echoes.
pub fn resolve(steps: [Step]) -> List<Map<Echo, Source>> {
  claim if succeeds { result.size == steps.size and look_back(result) }
  claim if succeeds { are_sources(result, steps) }

  var sources = List<Map<Echo, Source>>(), latest = Map<Text, Size>()
  for at, step in steps {
    invariant sources.size == at and look_back(sources) and are_sources(sources, steps)
    invariant every name, earlier in latest { is_latest(earlier, name, steps[..at]) }

    if step.label is some(label) and latest.has(label) {
      fail step.place.problem("two messages are labeled {label}")
    }

    sources.push(resolve_step(steps, at, latest))
    make_latest(step, at, edit latest)
  }

  sources
}

fn make_latest(step: Step, at: Size, edit latest: Map<Text, Size>) {
  claim every name: Text {
    latest.get(name) == if goes_by(step, name) { some(at) } else { (old latest).get(name) }
  }

  latest["previous"] = at
  for name in names_of(step) { latest[name] = at }
}

fn names_of(step: Step) -> List<Text> {
  var all: List<Text> = [step.message.name, step.message.sender]
  if step.message.frame is some(frame) { all.push(frame) }
  if step.label is some(label) { all.push(label) }
  all
}

fn resolve_step(steps: [Step], at: Size, latest: Map<Text, Size>) -> Map<Echo, Source> {
  claim if succeeds {
    every echo, source in result {
      latest.get(echo.message) == source.step
        and steps.get(source.step) is some(step)
        and step.message.positions.get(echo.field) == source.field
    }
  }

  var sources = Map<Echo, Source>()
  for position, field in steps[at].layout.fields {
    for input in field.inputs() {
      :echo(echo) | :echoed_count(echo) = input else continue
      step = latest.get(echo.message)
        else fail refuse(steps[at], position, echo, why_not_earlier(echo.message, steps[at + 1..]))

      message = steps[step].message
      echoed = message.positions.get(echo.field) else fail refuse(
        steps[at],
        position,
        echo,
        "{message.name} has no {names.describe(echo.field)}",
      )

      is_list = message.layout.fields[echoed].kind is :list
      if is_list != (input is :echoed_count(_)) {
        reason = if is_list { "that's a list, and not one value" } else { "that isn't a list" }
        fail refuse(steps[at], position, echo, reason)
      }

      sources[echo] = Source { step, field: echoed }
    }
  }

  sources
}

fn why_not_earlier(name: Text, later_steps: [Step]) -> Text {
  later = later_steps.first_where(step => names_of(step).has(name))
    else return "no earlier message goes by the name {name}"

  "that's in a later message, on line {later.place.line}"
}

fn refuse(step: Step, field: Size, echo: Echo, reason: Str) -> Problem {
  name = "{step.message.name}.{referrer(step.layout.fields[field], echo)}"
  step.place.problem(
    "{name} refers to {echo.message}.{names.in_any_item(echo.field)}, but {reason}"
  )
}

// Names the item too, if the echo is in one item's own formula.
fn referrer(field: Field, echo: Echo) -> Text {
  for item, given in field.item_formulas {
    formula = given else continue
    if formula.operands().any(input => input is :echo(it) | :echoed_count(it) and it == echo) {
      return names.in_item(field.name, item)
    }
  }

  field.label()
}
