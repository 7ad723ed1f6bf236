// The lineup that the ranger is looking at.
import ./desk
import ./lineup { Candidate, Lineup, candidates_of, lineups_of }

// The position of a cat in the catalog, which means nothing once the review has changed.
var picked: Size? = none

task follow_the_review {
  restart on desk.casebook

  @picked = none
}

pub live lineups = lineups_of(desk.survey.sightings, desk.catalog, desk.outlook)
pub live current: Lineup? = @lineups.first_where(it => it.cat == @picked) else @lineups.first()

pub live candidates: List<Candidate> = if @current is some(lineup) {
  candidates_of(desk.survey.sightings, desk.catalog, desk.outlook, lineup.cat)
} else {
  []
}

pub fn pick(cat: Size) { @picked = cat }
