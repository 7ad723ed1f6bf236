// Whether anything is left to decide about a cat.
import ./outlook { Outlook }

pub table Status | label: Str {
  in_question    | "In question"
  to_check       | "To check"
  agreed         | "Agreed"
}

// The status of the cat at that position in the catalog, which has these sightings.
pub fn status_of(outlook: Outlook, cat: Size, members: [Size]) -> Status {
  require cat < outlook.lookalikes.size
  claim (result is :agreed)
    == (outlook.lookalikes[cat].is_empty()
      and every it in outlook.questions { not members.has(it.a) and not members.has(it.b) })

  if outlook.questions.any(it => members.has(it.a) or members.has(it.b)) { return :in_question }
  if outlook.lookalikes[cat].is_empty() { :agreed } else { :to_check }
}
