// A survey, and all that the ranger has decided about it. This is what's saved, and everything
// else is worked out from it.
import json { Json }
import ./clocks { Correction, Corrections, are_possible }
import ./journey { TopSpeed, usual_top_speed }
import ./survey { Minute, Sighting, Survey }
import ./when

pub table Verdict | label: Str {
  same            | "Same cat"
  different       | "Different cats"
}

pub Verdict is Json

pub fn Verdict.opposite(self) -> Verdict {
  claim result != self

  if self is :same { :different } else { :same }
}

// `a` and `b` are the positions of two sightings in the survey.
pub data Answer is Json { a: Size, b: Size, verdict: Verdict }

pub fn Answer.is_about(self, a: Size, b: Size) -> Bool {
  claim result == (min(@a, @b) == min(a, b) and max(@a, @b) == max(a, b))

  (@a == a and @b == b) or (@a == b and @b == a)
}

pub fn Answer.joins(self, sighting: Size) -> Bool {
  claim result == (@verdict is not :different and [@a, @b].has(sighting))

  @verdict is :same and (@a == sighting or @b == sighting)
}

pub type Standing =
  | as_sorted   // It goes with the sightings that both volunteers put it with.
  | doubted     // It's on its own until the ranger says where it goes.
  | unassigned  // It's left out of the count, unless the ranger says which cat it is.

pub Standing is Json

// A lower end that the count is known to have reached. It may have lapsed, so read one by way of
// floors.stet, which checks its `seal`.
pub data Floor is Json { fewest: Int, seal: u32 }

// There's a standing for each sighting. A floor is kept under the number of the answer that left
// it, and naming.stet explains `names` and `name_order`.
//
// `survey` stays as the sheet had it, so a correction moves no sighting from its position. For the
// times that the page goes by, use `sighting` or `corrected`.
pub data Casebook is Json {
  survey: Survey,
  top_speed: TopSpeed,
  standings: List<Standing>,
  answers: List<Answer>,
  names: Map<Size, Text> = Map(),
  floors: Map<Size, Floor> = Map(),
  corrections: Corrections = Map(),
  name_order: List<Size> = [],
}
  where standings.size == survey.sightings.size,
    answers.all(answer => answer.a < standings.size and answer.b < standings.size),
    are_possible(corrections, survey.sightings)

pub fn Casebook.new(take survey: Survey) -> Casebook {
  claim identical(result.survey, survey) and result.answers.is_empty()
  claim result.corrections.is_empty()
  claim every position, sighting in survey.sightings {
    is_blank = sighting.nicknames.first.is_empty() and sighting.nicknames.second.is_empty()
    result.standings[position] == if is_blank { Standing.unassigned } else { :as_sorted }
  }

  standings =
    survey.sightings.map(it => if it.is_named() { Standing.as_sorted } else { :unassigned })
  Casebook { survey, top_speed: usual_top_speed, standings, answers: [] }
}

// The sheet's time for the sighting, moved by its own camera's correction.
pub fn Casebook.time_of(self, position: Size) -> Minute {
  require position < @survey.sightings.size
  spec was = @survey.sightings[position]
  claim result == match @corrections.get(was.camera.name) {
    some(correction) => was.minute + correction
    none => was.minute
  }

  // No sighting strays by more than a day, or to a time that no sheet could have.
  claim (result - was.minute).abs() <= 1440 and (result == was.minute or result <= when.latest)
  claim never panics

  on_sheet = @survey.sightings[position]
  on_sheet.minute + (@corrections.get(on_sheet.camera.name) else 0)
}

pub fn Casebook.sighting(self, position: Size) -> Sighting {
  require position < @survey.sightings.size

  Sighting { ..@survey.sightings[position], minute: @time_of(position) }
}

// The survey with the corrected times. Each sighting is where it was.
pub fn Casebook.corrected(self) -> Survey {
  claim result.sightings.size == @survey.sightings.size
  claim every position, it in result.sightings { it == @sighting(position) }

  Survey { ..@survey, sightings: List.filled_by(@survey.sightings.size, it => @sighting(it)) }
}

// The sightings' positions, with the earliest first. A sheet is put in order as it's read, so only
// a correction can change that.
pub fn Casebook.in_time_order(self) -> List<Size> {
  spec size = @survey.sightings.size
  claim every it in result { it < size }
  claim every position in 0..size { result.count_of(position) == 1 }
  claim if @corrections.is_empty() {
    every i, it in result { it == i }
  } else {
    every i in 1..result.size { @time_of(result[i - 1]) <= @time_of(result[i]) }
  }

  positions = List<Size>.filled_by(@survey.sightings.size, it => it)
  if @corrections.is_empty() { positions } else { positions.sorted_by(it => @time_of(it)) }
}

// That camera's sightings are counted from the sheet's times, and no other sighting moves.
pub spec fn moves_one_camera(was: Casebook, now: Casebook, camera: Str, correction: Int) -> Bool {
  every position, it in was.survey.sightings {
    now.time_of(position)
      == if it.camera.name == camera { it.minute + correction } else { was.time_of(position) }
  }
}

// Returns false, and changes nothing, if that would give a time that no sheet could have.
pub fn Casebook.correct_clock(edit self, camera: Str, correction: Correction) -> Bool {
  spec sightings = old @survey.sightings
  claim result
    == (correction == 0 or every it in sightings {
      it.camera.name != camera or 0 <= it.minute + correction <= when.latest
    })

  claim if not result { identical(self, old self) }
  claim if result { @corrections.has(camera) == (correction != 0) }
  claim if result { moves_one_camera(old self, self, camera, correction) }

  // The sheet stays as it was, and so does every answer, doubt and name on its sightings.
  claim identical(self, Casebook { ..old self, corrections: @corrections })

  var corrections = copy @corrections
  if correction == 0 {
    _ = corrections.swap_remove(camera)
  } else {
    corrections[camera] = correction
  }

  if not are_possible(corrections, @survey.sightings) { return false }
  @corrections = corrections
  true
}

pub fn Casebook.is_assigned(self, sighting: Size) -> Bool {
  require sighting < @standings.size
  spec is_matched = any answer in @answers { answer.joins(sighting) }
  claim result == (@standings[sighting] is (:as_sorted | :doubted) or is_matched)

  @standings[sighting] is not :unassigned or @answers.any(answer => answer.joins(sighting))
}

// A new answer about a pair takes the place of the old one.
pub fn Casebook.answer(edit self, answer: Answer) {
  require answer.a < @standings.size and answer.b < @standings.size
  spec is_repeat = any earlier in old @answers {
    earlier.is_about(answer.a, answer.b) and earlier.verdict == answer.verdict
  }

  spec others = (old @answers).filter(earlier => not earlier.is_about(answer.a, answer.b))
  claim @answers == if is_repeat { old @answers } else { others + [answer] }
  claim identical(self, Casebook { ..old self, answers: @answers })

  // No answer about another pair is lost.
  claim every earlier in old @answers {
    @answers.has(earlier) or earlier.is_about(answer.a, answer.b)
  }

  if @answers.has(answer) or @answers.has(Answer { ..answer, a: answer.b, b: answer.a }) { return }
  @answers.retain(earlier => not earlier.is_about(answer.a, answer.b))
  @answers.push(answer)
}

// The casebook with only its first so many answers.
pub fn Casebook.up_to(self, answers: Size) -> Casebook {
  Casebook { ..self, answers: @answers[..answers] }
}

pub fn Casebook.take_back(edit self, answer: Answer) {
  claim @answers == (old @answers).filter(earlier => earlier != answer)
  claim identical(self, Casebook { ..old self, answers: @answers, floors: @floors })

  // That answer goes, and no other does.
  claim every earlier in old @answers { @answers.has(earlier) == (earlier != answer) }

  @answers.retain(earlier => earlier != answer)
  @drop_spare_floors()
}

// A sighting that's left unassigned can't hold a cat together, so the answers that joined it go.
pub fn Casebook.set_standing(edit self, sighting: Size, standing: Standing) {
  require sighting < @standings.size
  claim @is_assigned(sighting) == (standing is not :unassigned)
  claim every other, was in old @standings {
    @standings[other] == if other == sighting { standing } else { was }
  }

  claim @answers
    == (old @answers).filter(earlier => standing is not :unassigned or not earlier.joins(sighting))
  claim identical(self, Casebook {
    ..old self,
    standings: @standings,
    answers: @answers,
    floors: @floors,
  })

  // What a sighting is different from is never forgotten.
  claim every earlier in old @answers { earlier.verdict is :same or @answers.has(earlier) }

  @standings[sighting] = standing
  if standing is :unassigned { @answers.retain(answer => not answer.joins(sighting)) }
  @drop_spare_floors()
}

// A floor that's left over would make a casebook with no answers look as if it had been worked on.
fn Casebook.drop_spare_floors(edit self) {
  answers = @answers.size
  @floors.retain((number, _) => number <= answers)
}
