// The screen on which the ranger sees one cat beside all that could be it.
import ../casebook { Verdict }
import ../desk
import ../journey { distance_label, meters_between }
import ../lineup { Candidate, Lineup }
import ../lineup_desk
import ../profile { Profile }
import ./choices { VerdictIcon }
import ./sketch { Sketch }

pub view Lineups() {
  // The ranger may have scrolled a long way down the last lineup.
  task go_to_the_top {
    restart on desk.casebook, lineup_desk.current?.cat

    lineup = lineup_desk.current else return
    Window.reveal_row("lineups", "{lineup.cat}")
    Window.scroll_into_view("lineup-top")
  }

  if lineup_desk.current is some(lineup) {
    <div class="lineups">
      <Index/>
      <section class="panel lineup" aria-label="Lineup" tabindex="-1">
        <div id="lineup-top"></div>
        <Subject lineup={lineup} cat={desk.profiles[lineup.cat]}/>
        // Saving replaces its button, so the focus goes to the section and isn't lost.
        <div key={(lineup.cat, desk.casebook.answers.size)}>
          <ol class="candidates">
            for candidate in lineup_desk.candidates row_height 96 {
              <Row candidate={candidate}/>
            }
          </ol>
          <Actions/>
        </div>
      </section>
    </div>
  } else {
    <section class="panel">
      <h2>"Lineups"</h2>
      <p class="empty">"No cat has an open question or a lookalike, so there are no lineups."</p>
    </section>
  }
}

view Index() {
  <section class="panel index">
    <h2>{lineup_desk.lineups.size.with_noun("lineup", "lineups")}</h2>
    <ol id="lineups">
      for lineup in lineup_desk.lineups row_height 48 {
        <li>
          <button
            class="plain"
            aria-current={if lineup == lineup_desk.current { "true" }}
            on.click={lineup_desk.pick(lineup.cat)}
          >
            <span>{desk.profiles.get(lineup.cat)?.name else ""}</span>
            <small>{how_many(lineup)}</small>
          </button>
        </li>
      }
    </ol>
  </section>
}

fn how_many(lineup: Lineup) -> Text {
  if lineup.is_in_question {
    "{lineup.candidates.with_noun("candidate", "candidates")} in question"
  } else {
    "{lineup.candidates.with_noun("lookalike", "lookalikes")} to check"
  }
}

view Subject(lineup: Lineup, cat: Profile) {
  <div class="subject">
    <div class="portrait flashlit"><Sketch markings={cat.usual_markings()}/></div>
    <div class="facts">
      <h2>{cat.name}</h2>
      <p>"{sightings_of(cat)}, {how_many(lineup)}"</p>
      <p class="noted">{cat.markings().map(it => it.word).join(", ")}</p>
    </div>
  </div>
}

view Row(candidate: Candidate) {
  cat = desk.profiles.get(candidate.cat) else return
  ours = desk.corrected_survey.sightings.get(candidate.ours) else return
  theirs = desk.corrected_survey.sightings.get(candidate.theirs) else return

  <li class="candidate">
    <div class="portrait flashlit"><Sketch markings={cat.usual_markings()}/></div>
    <div class="facts">
      <h3>{cat.name}</h3>
      <p class="whereabouts">"{sightings_of(cat)}, {distance(candidate)}"</p>
      <p class="shared">{shared_markings(candidate)}</p>
      <p class="judge">"Judge by " <b>{ours.id}</b> " and " <b>{theirs.id}</b></p>
    </div>
    <div class="marks" role="group" aria-label={cat.name}>
      for verdict in Verdict.all {
        <button
          class="mark {verdict.name}"
          aria-label="Mark {theirs.id} {verdict.name}"
          aria-pressed={lineup_desk.is_marked(candidate.cat, verdict)}
          on.click={lineup_desk.toggle(candidate.cat, verdict)}
        >
          <VerdictIcon verdict={verdict}/>
          if verdict is :same { "Same" } else { "Different" }
        </button>
      }
    </div>
  </li>
}

view Actions() {
  live same = lineup_desk.marks.count(it => it.verdict is :same)
  live unmarked = lineup_desk.candidates.size - lineup_desk.marks.size

  <div class="actions">
    <button disabled={@unmarked == 0} on.click={lineup_desk.mark_the_rest(:same)}>
      "The rest are the same"
    </button>
    <button disabled={@unmarked == 0} on.click={lineup_desk.mark_the_rest(:different)}>
      "The rest are different"
    </button>
    <p class="marked" role="status">
      "{@same} same, {lineup_desk.marks.size - @same} different, {@unmarked} unmarked"
    </p>
    <button class="primary" disabled={lineup_desk.marks.is_empty()} on.click={lineup_desk.save()}>
      "Save these answers"
    </button>
  </div>
}

fn sightings_of(cat: Profile) -> Text { cat.members.size.with_noun("sighting", "sightings") }

fn shared_markings(candidate: Candidate) -> Text {
  if candidate.shared.is_empty() { return "No shared markings" }
  count = candidate.shared.size.with_noun("shared marking", "shared markings")
  "{count}: {candidate.shared.join(", ")}"
}

fn distance(candidate: Candidate) -> Text {
  (ours, theirs) = candidate.closest
  if ours == theirs { return "a camera in common" }
  "{distance_label(meters_between(ours, theirs))} away"
}
