// The ways that a run can fail. A text is the message for the user.
pub type Failure = none_shown | bad_input(Text) | write_failed(Text)
