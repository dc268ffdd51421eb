// How the programs in this folder report a wrong answer.

pub data Wrong { what: Text }

Wrong is Shown {
  fn text(self) -> Text { "wrong answer for {@what}" }
}
