// Why a call was refused. A call that's refused changes nothing.
pub type Problem =
  | bad_path(Text)
  | unknown_place(Text)
  | allowed_nowhere
  | no_levels
  | bad_delay(Text)

pub Problem is Shown {
  fn text(self) -> Text {
    match self {
      :bad_path(path) => "\"{path}\" has an empty part, or more parts than there are levels"
      :unknown_place(path) => "the place \"{path}\" hasn't been added"
      :allowed_nowhere => "a task's only_in is empty, so it could never run"
      :no_levels => "a scheduler needs at least one level"
      :bad_delay(level) => "the delay for \"{level}\" is negative, or less than a closer level's"
    }
  }
}
