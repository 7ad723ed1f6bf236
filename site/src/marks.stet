// Turns a lineup's marks into answers, each with a floor, so that none of their rows widens.
import ./answering { floor_after }
import ./casebook { Answer, Casebook }
import ./catalog { Catalog }
import ./floors { add_answers, floor_of }
import ./grouping { Grouping }
import ./outlook { Outlook }
import ./parts { Part, WorkLimits, count_of_parts }
import ./review { Review }

// The review's casebook with the marks as its latest answers. They may contradict it.
pub fn with_marks(
  review: Review,
  catalog: Catalog,
  outlook: Outlook,
  marks: [Answer],
  limits: WorkLimits = WorkLimits {},
) -> Casebook {
  claim identical(result, Casebook {
    ..review.casebook,
    answers: result.answers,
    floors: result.floors,
  })

  claim result.answers == review.casebook.answers + marks

  var floors = promised_floors(outlook, review.grouping, marks)
  raise_floors(edit floors, outlook.parts, catalog, marks, limits)

  var casebook = copy review.casebook
  add_answers(edit casebook, marks, floors[1..])
  casebook
}

// Each mark on an open question leaves a floor, which is below neither the count nor the one
// before. A claim on `with_marks` would say the same, but the proofs in changes.stet can't read it.
pub proof fn floors_never_fall(
  review: Review,
  catalog: Catalog,
  outlook: Outlook,
  marks: [Answer],
  limits: WorkLimits,
) {
  require are_asked(outlook, review.grouping, marks)

  spec earlier = review.casebook.answers.size
  claim if with_marks(review, catalog, outlook, marks, limits: limits) returns saved {
    every i in 0..marks.size {
      floor_of(saved.up_to(earlier + i + 1)) is some(floor)
        and floor >= outlook.count.fewest
        and (i == 0 or (floor_of(saved.up_to(earlier + i)) is some(before) and floor >= before))
    }
  }
}

spec fn are_asked(outlook: Outlook, grouping: Grouping, marks: [Answer]) -> Bool {
  every mark in marks {
    any it in outlook.questions { it.is_about(grouping, mark.a, mark.b) }
  }
}

spec fn rise_from(lowest: Int, floors: [Int]) -> Bool {
  every i, floor in floors { floor >= lowest and (i == 0 or floor >= floors[i - 1]) }
}

// The casebook's last answers are these many marks. Breaking a link to let them through has made
// their floors lapse, so they get new ones.
pub fn with_new_floors(
  casebook: Casebook,
  marks: Size,
  limits: WorkLimits = WorkLimits {},
) -> Casebook {
  claim identical(result, Casebook { ..casebook, floors: result.floors })

  earlier = casebook.answers.size - marks
  review = Review.of(casebook.up_to(earlier)) catch _ {
    panic("breaking a link can't make a contradiction")
  }

  catalog = Catalog.of(review)

  // The ranger never saw this review's buttons, so they needn't be worked out.
  outlook = Outlook.of(review, catalog, limits: WorkLimits { ..limits, all_forecasts: 0 })
  floors = with_marks(review, catalog, outlook, casebook.answers[earlier..], limits: limits).floors
  Casebook { ..casebook, floors }
}

// The count's lower end, and then what each mark would leave by itself, if that's higher. They stop
// at a mark that overrules both volunteers.
fn promised_floors(outlook: Outlook, grouping: Grouping, marks: [Answer]) -> List<Int> {
  claim rise_from(outlook.count.fewest, result)
  claim if are_asked(outlook, grouping, marks) { result.size == marks.size + 1 }

  labels = grouping.labels
  var is_marked = List.filled(labels.size, false)
  for mark in marks { is_marked[labels[mark.a]] = true }
  questions = outlook.questions.filter(it => is_marked[labels[it.a]] or is_marked[labels[it.b]])

  var floors: List<Int> = [outlook.count.fewest]
  for mark in marks {
    floor = floor_after(outlook.count, questions, grouping, mark) else break
    floors.push(max(floor, floors[floors.size - 1]))
  }

  floors
}

// Marks can rule out more together than alone. A search after each would take too long, so this
// searches after the last, and then halfway between any two floors that differ.
fn raise_floors(
  edit floors: List<Int>,
  parts: [Part],
  catalog: Catalog,
  marks: [Answer],
  limits: WorkLimits,
) {
  claim floors.size == old floors.size
  claim every lowest: Int {
    if rise_from(lowest, old floors) { rise_from(lowest, floors) }
  }

  var work_left = limits.all_marks, spans = Deque<(Size, Size)>()
  last = floors.size - 1
  raise(edit floors, last, fewest_after(parts, catalog, marks[..last], limits, edit work_left))
  spans.push_back((0, last))
  while work_left > 0 and spans.pop_front() is some((from, to)) {
    if to - from < 2 or floors[from] == floors[to] { continue }
    middle = (from + to) / 2
    raise(
      edit floors,
      middle,
      fewest_after(parts, catalog, marks[..middle], limits, edit work_left),
    )
    spans.push_back((from, middle))
    spans.push_back((middle, to))
  }
}

// A lower end stays true after the marks that follow it.
fn raise(edit floors: List<Int>, from: Size, fewest: Int) {
  claim floors.size == old floors.size
  claim every i, was in old floors {
    floors[i] == if i < from { was } else { max(was, fewest) }
  }

  for i in from..floors.size { floors[i] = max(floors[i], fewest) }
}

// Only the parts that the marks fall within are searched again.
fn fewest_after(
  parts: [Part],
  catalog: Catalog,
  marks: [Answer],
  limits: WorkLimits,
  edit work_left: Int,
) -> Int {
  var count = count_of_parts(parts)
  for part in parts {
    if part.cats.size == 1 { continue }
    var same = List<(Size, Size)>(), different = List<(Size, Size)>()
    for mark in marks {
      pair = groups_in(part, catalog, mark) else continue
      if mark.verdict is :same { same.push(pair) } else { different.push(pair) }
    }

    if same.is_empty() and different.is_empty() { continue }
    part.forecast(edit count, part.tangle.decided(same, different), limits.count, edit work_left)
  }

  count.fewest
}

// The two groups of the part that the mark is about.
fn groups_in(part: Part, catalog: Catalog, mark: Answer) -> (Size, Size)? {
  (try part.cats.find(try catalog.cat_of(mark.a)), try part.cats.find(try catalog.cat_of(mark.b)))
}
