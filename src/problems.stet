// Mistakes in the writer's files.

pub data Place { file: Text, line: Int }

pub Place is Shown {
  fn text(self) -> Text { "{@file}:{@line}" }
}

pub data Problem { place: Place, message: Text }

pub Problem is Shown {
  fn text(self) -> Text { "{@place}: {@message}" }
}

pub fn Place.problem(self, message: Str) -> Problem { Problem { place: self, message } }
