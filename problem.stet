// Why a call was refused. A call that's refused changes nothing.
pub type Problem =
  | bad_path(Text)
  | unknown_place(Text)
  | allowed_nowhere
  | no_levels
  | bad_delay(Text)
  | not_a_machine(Text)
  | duplicate_worker(Text)
  | duplicate_job(Text)
  | bad_weight(Int)
  | not_running
  | time_went_backward
  | unknown_worker(Text)
  | unknown_job(Text)
  | duplicate_class(Text)
  | unknown_class(Text)
  | wrong_delay_count(Size)
  | breaks_requirement(Text)

pub Problem is Shown {
  fn text(self) -> Text {
    match self {
      :bad_path(path) => "\"{path}\" has an empty part, or more parts than there are levels"
      :unknown_place(path) => "the place \"{path}\" hasn't been added"
      :allowed_nowhere => "a task's only_in is empty, so it could never run"
      :no_levels => "a scheduler needs at least one level"
      :bad_delay(level) => "the delay for \"{level}\" is negative, or less than a closer level's"
      :not_a_machine(path) => "a worker's path needs one part for each level, unlike \"{path}\""
      :duplicate_worker(name) => "there's already a worker named \"{name}\""
      :duplicate_job(name) => "there's already an unfinished job named \"{name}\""
      :bad_weight(weight) => "a job's weight has to be at least 1, and not {weight}"
      :not_running => "that assignment has already ended"
      :time_went_backward => "the time is earlier than that of the last round"
      :unknown_worker(name) => "there's no worker named \"{name}\""
      :unknown_job(name) => "there's no unfinished job named \"{name}\""
      :duplicate_class(name) => "there's already a class named \"{name}\""
      :unknown_class(name) => "there's no class named \"{name}\""
      :wrong_delay_count(count) => "a class needs one delay for each level, and not {count} in all"
      :breaks_requirement(path) => "the worker is running a task whose only_in rules out \"{path}\""
    }
  }
}
