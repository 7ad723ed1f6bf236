// The journeys that were rejected as too fast, and the top speed that rejects them.
import ../chain { Link }
import ../changes
import ../comparison
import ../desk
import ../journey { highest_top_speed, trip }
import ../survey { Volunteer }
import ./clocks { Clocks }
import ./map { SurveyMap }

const most_listed = 12

pub view Journeys() {
  var shows_all = false

  // Those that a volunteer believed in come first, since the rest are mostly just two cats out at
  // once.
  live rejected = desk.review.grouping.aparts
    .filter(link => link.reason is :too_fast)
    .sorted_by(link => -believers(link).size)
  live listed = if @shows_all {
    @rejected
  } else {
    @rejected[..min(most_listed, @rejected.size)].list()
  }

  <section class="panel">
    <hgroup>
      <h2>"Journeys too fast to be possible"</h2>
      <p>
        "The two ends of each are different cats, whoever says otherwise. "
        "Speeds allow an extra minute, since times are rounded."
      </p>
    </hgroup>
    <SpeedChoice/>
    <Clocks/>
    <SurveyMap label="The rejected journeys">
      for link in @rejected[..min(most_listed, @rejected.size)] key (link.from, link.to) {
        cameras = [link.from, link.to].map(end => desk.corrected_survey.sightings[end].camera)
        <path class="rejected" d={map.projection.line(cameras)}/>
      }
    </SurveyMap>
    if @rejected.is_empty() { <p class="muted">"No journey is too fast at this speed."</p> }
    <ul class="journeys">
      for link in @listed key (link.from, link.to) row_height 70 { <Journey link={link}/> }
    </ul>
    if @listed.size < @rejected.size {
      <button on.click={@shows_all = true}>"Show all {@rejected.size.with_commas()}"</button>
    }
  </section>
}

view SpeedChoice() {
  <label class="speed">
    "A cat's top speed between cameras"
    <select value={desk.casebook.top_speed} on.change={changes.set_top_speed(value)}>
      for speed in 1..=highest_top_speed { <option value="{speed}">"{speed} km/h"</option> }
    </select>
  </label>
}

view Journey(link: Link) {
  (from, to) =
    (desk.corrected_survey.sightings[link.from], desk.corrected_survey.sightings[link.to])
  names = believers(link)

  <li>
    <button class="plain" on.click={comparison.show(link.from, link.to)}>
      <strong>"{from.id} at {from.camera.name} to {to.id} at {to.camera.name}"</strong>
      <span class="trip">{trip(from, to, desk.casebook.top_speed)}</span>
      <small>
        if names.is_empty() {
          "Neither volunteer joined these."
        } else {
          "{names.join(" and ")} had these as one cat."
        }
      </small>
    </button>
  </li>
}

fn believers(link: Link) -> List<Text> {
  (from, to) =
    (desk.corrected_survey.sightings[link.from], desk.corrected_survey.sightings[link.to])
  Volunteer.all.filter(it => it.joins(from, to)).map(it => Text(desk.volunteers.of(it)))
}
