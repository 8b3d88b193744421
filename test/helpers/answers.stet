// How the large tests report a wrong answer.

// Says what's being asked about, such as a shape and a level.
pub data Case { description: Text }

pub data WrongAnswer { call: Text, description: Text }

WrongAnswer is Shown {
  fn text(self) -> Text { "{@call} gave a wrong answer for {@description}" }
}

pub fn Case.check(self, call: Str, is_right: Bool) fails WrongAnswer {
  if not is_right { fail WrongAnswer { call, description: @description } }
}
