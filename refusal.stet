// Why a text wasn't read. Each message is meant for the person who wrote the text.

pub type Refusal =
  | empty
  | incomplete
  | unexpected(found: Text, at: Size)  // `at` counts bytes from the start of the text.
  | unclear_number(Text)
  | divides_by_zero
  | wrong_kind

pub Refusal is Shown {
  fn text(self) -> Text {
    match self {
      :empty => "there's nothing to read"
      :incomplete => "it ends too soon"
      :unexpected(found, _) => "didn't expect \"{found}\""
      :unclear_number(written) => "can't tell what number \"{written}\" means"
      :divides_by_zero => "it divides by zero"
      :wrong_kind => "that's another kind of proportion than the one that's expected here"
    }
  }
}
