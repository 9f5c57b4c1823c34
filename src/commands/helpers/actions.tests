// Generated commands. They have few fields and samples, so that they often name the same one.

pub type Id = Int where 0 <= it <= 4
pub type Weight = Int where 0 <= it <= 20
pub type SampleNumber = Int where 1 <= it <= 3
pub type SmallCount = Int where 1 <= it <= 4

pub type Action =
  | set(Id, Weight)
  | remove(Id)
  | draw(SampleNumber, SmallCount, repeats: Bool)
  | top_up(SampleNumber, SmallCount, repeats: Bool)

pub fn Action.command(self) -> Text {
  match self {
    :set(id, weight) => "set {id} {weight}"
    :remove(id) => "remove {id}"
    :draw(number, count, repeats) =>
      "draw {number} {count}{if repeats { " --repeats" } else { "" }}"
    :top_up(number, count, repeats) => Action.draw(number, count, repeats).command() + " --top-up"
  }
}
