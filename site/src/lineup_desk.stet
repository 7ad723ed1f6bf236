// The lineup that the ranger is looking at, and the marks that haven't been saved yet.
import ./casebook { Answer, Verdict }
import ./changes
import ./desk
import ./lineup { Candidate, Lineup, candidates_of, lineups_of }

// A cat is known here by its position in the catalog, which means nothing once the review changes.
var picked: Size? = none
var marked = Map<Size, Verdict>()

task follow_the_review {
  restart on desk.casebook

  (@picked, @marked) = (none, Map())
}

pub live lineups = lineups_of(desk.corrected_survey.sightings, desk.catalog, desk.outlook)
pub live current: Lineup? = @lineups.first_where(it => it.cat == @picked) else @lineups.first()

pub live candidates: List<Candidate> = if @current is some(lineup) {
  candidates_of(desk.corrected_survey.sightings, desk.catalog, desk.outlook, lineup.cat)
} else {
  []
}

// These are in the order shown, whichever was marked first.
pub live marks = @candidates.filter_map(it => {
  Answer { a: it.ours, b: it.theirs, verdict: try @marked.get(it.cat) }
})

pub fn is_marked(cat: Size, verdict: Verdict) -> Bool {
  @marked.get(cat) is some(it) and it == verdict
}

pub fn pick(cat: Size) {
  if @current?.cat != cat { (@picked, @marked) = (cat, Map()) }
}

pub fn toggle(cat: Size, verdict: Verdict) {
  if is_marked(cat, verdict) { _ = @marked.swap_remove(cat) } else { @marked[cat] = verdict }
}

pub fn mark_the_rest(verdict: Verdict) {
  for candidate in @candidates {
    if not @marked.has(candidate.cat) { @marked[candidate.cat] = verdict }
  }
}

pub fn save() { changes.save_marks(@marks) }
