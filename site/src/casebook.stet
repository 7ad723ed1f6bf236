// A survey, and all that the ranger has decided about it. This is what's saved, and everything
// else is worked out from it.
import json { Json }
import ./journey { TopSpeed, usual_top_speed }
import ./survey { Survey }

pub table Verdict | label: Str {
  same            | "Same cat"
  different       | "Different cats"
}

pub Verdict is Json

pub fn Verdict.opposite(self) -> Verdict {
  if self is :same { :different } else { :same }
}

// `a` and `b` are the positions of two sightings in the survey.
pub data Answer is Json { a: Size, b: Size, verdict: Verdict }

pub fn Answer.is_about(self, a: Size, b: Size) -> Bool {
  (@a == a and @b == b) or (@a == b and @b == a)
}

fn Answer.joins(self, sighting: Size) -> Bool {
  @verdict is :same and (@a == sighting or @b == sighting)
}

pub type Standing =
  | as_sorted   // It goes with the sightings that both volunteers put it with.
  | doubted     // It's on its own until the ranger says where it goes.
  | unassigned  // It's left out of the count, unless the ranger says which cat it is.

pub Standing is Json

// There's a standing for each sighting. A name that the ranger gives a cat is kept under each of
// its sightings, so that it isn't lost when one of them is taken away.
pub data Casebook is Json {
  survey: Survey,
  top_speed: TopSpeed,
  standings: List<Standing>,
  answers: List<Answer>,
  names: Map<Size, Text> = Map(),
}
  where standings.size == survey.sightings.size,
    answers.all(answer => answer.a < standings.size and answer.b < standings.size)

pub fn Casebook.new(take survey: Survey) -> Casebook {
  standings =
    survey.sightings.map(it => if it.is_named() { Standing.as_sorted } else { :unassigned })
  Casebook { survey, top_speed: usual_top_speed, standings, answers: [] }
}

pub fn Casebook.is_assigned(self, sighting: Size) -> Bool {
  @standings[sighting] is not :unassigned or @answers.any(answer => answer.joins(sighting))
}

// A new answer about a pair takes the place of the old one.
pub fn Casebook.answer(edit self, answer: Answer) {
  require answer.a < @standings.size and answer.b < @standings.size

  if @answers.has(answer) or @answers.has(Answer { ..answer, a: answer.b, b: answer.a }) { return }
  @answers.retain(earlier => not earlier.is_about(answer.a, answer.b))
  @answers.push(answer)
}

pub fn Casebook.take_back(edit self, answer: Answer) {
  @answers.retain(earlier => earlier != answer)
}

// A sighting that's left unassigned can't hold a cat together, so the answers that joined it go.
pub fn Casebook.set_standing(edit self, sighting: Size, standing: Standing) {
  require sighting < @standings.size
  claim @is_assigned(sighting) == (standing is not :unassigned)

  @standings[sighting] = standing
  if standing is :unassigned { @answers.retain(answer => not answer.joins(sighting)) }
}

// If two named cats have become one, it keeps the name of the one that was seen first.
pub fn Casebook.name_of(self, cat: [Size]) -> Text? {
  cat.filter_map(sighting => @names.get(sighting)).first()
}

// With a blank name, the cat goes by its nicknames again.
pub fn Casebook.name_cat(edit self, cat: [Size], name: Str) {
  for sighting in cat {
    if name.is_blank() { _ = @names.swap_remove(sighting) } else { @names[sighting] = name.trim() }
  }
}
