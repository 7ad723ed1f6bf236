// The evidence about two sightings, taken from every sighting of their cats.
import ../desk
import ../evidence { compare_markings, fastest_journey }
import ../home_range { HomeRange }
import ../journey { trip }
import ../survey { Sighting }
import ./map { RangeShape, SurveyMap }

// An unassigned sighting has only itself to go by.
fn sightings_with(position: Size) -> List<Sighting> {
  desk.profile_of(position)?.sightings else [desk.corrected_survey.sightings[position]]
}

pub view MarkingBars(a: Size, b: Size) {
  live left = sightings_with(a)
  live right = sightings_with(b)
  live rows = compare_markings(@left, @right)

  if not @rows.is_empty() {
    <div class="markings">
      <h3>"How often each marking was noted, over all their sightings"</h3>
      <ul>
        for row in @rows {
          <li>
            <Share side="left" count={row.left} total={@left.size}/>
            <span class="marking">{row.marking}</span>
            <Share side="right" count={row.right} total={@right.size}/>
          </li>
        }
      </ul>
    </div>
  }
}

view Share(side: Literal, count: Int, total: Int) {
  <span class="share {side}">
    <span class="track"><span style.width="{count * 100 / total}%"></span></span>
    <small>"{count} of {total}"</small>
  </span>
}

pub view PairMap(a: Size, b: Size) {
  live left = sightings_with(a)
  live right = sightings_with(b)

  <SurveyMap label="The ranges of the two cats" featured={@left + @right}>
    <RangeShape class="left sided" range={HomeRange.around(@left.map(it => it.camera))}/>
    <RangeShape class="right sided" range={HomeRange.around(@right.map(it => it.camera))}/>
  </SurveyMap>
  <p class="journey">
    if fastest_journey(@left, @right) is some((from, to)) {
      fastest = trip(from, to, desk.casebook.top_speed)
      "If they're one cat, its fastest trip between them was {from.id} to {to.id}: {fastest}."
    } else {
      "They were only ever seen in one place."
    }
  </p>
}
