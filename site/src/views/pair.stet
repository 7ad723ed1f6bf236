// Two sightings side by side, with what's known about each.
import ../desk
import ../naming { no_cat, usual_name }
import ../survey { Sighting, Volunteer }
import ../tally { tally }
import ../when
import ./sketch { Sketch }

// What each volunteer made of the two sightings.
pub view Opinions(a: Size, b: Size) {
  <p class="opinions">{Volunteer.all.map(volunteer => opinion(volunteer, a, b)).join(" ")}</p>
}

fn opinion(volunteer: Volunteer, a: Size, b: Size) -> Text {
  who = desk.volunteers.of(volunteer)
  (left, right) = (desk.corrected_survey.sightings[a], desk.corrected_survey.sightings[b])
  match (left.nicknames.of(volunteer), right.nicknames.of(volunteer)) {
    ("", "") => "{who} couldn't place either."
    ("", name) => "{who} couldn't place {left.id}, and called {right.id} {name}."
    (name, "") => "{who} called {left.id} {name}, and couldn't place {right.id}."
    (one, other) if one == other => "{who} called them both {one}."
    (one, other) => "{who} called them {one} and {other}."
  }
}

pub view SideBySide(a: Size, b: Size) {
  <div class="pair">
    <Side position={a} side="left"/>
    <Side position={b} side="right"/>
  </div>
}

view Side(position: Size, side: Literal) {
  live sighting = desk.corrected_survey.sightings[position]
  live profile = desk.profile_of(position)

  <figure class="side {side}">
    <div class="frame flashlit">
      <Sketch markings={tally(@sighting.markings)}/>
      <p class="stamp">
        <span><b>{@sighting.id}</b> " {@sighting.camera.name}"</span>
        <span>{when.day_and_time(@sighting.minute)}</span>
      </p>
    </div>
    <figcaption>
      <strong>{@profile?.name else no_cat}</strong>
      <span class="noted">{describe(@sighting.markings)}</span>
    </figcaption>
  </figure>
}

fn describe(markings: [Text]) -> Text {
  if markings.is_empty() {
    "No markings were noted"
  } else {
    "Sketched from: {markings.join(", ")}"
  }
}

// A sighting in one line, with a small sketch and what the volunteers called it.
pub view SightingLine(position: Size) {
  <Line sighting={desk.corrected_survey.sightings[position]}/>
}

pub view Line(sighting: Sighting) {
  <span class="line">
    <span class="thumb flashlit"><Sketch markings={tally(sighting.markings)}/></span>
    <span class="words">
      <span><b>{sighting.id}</b> " {usual_name([sighting])}"</span>
      <small>"{sighting.camera.name}, {when.day_and_time(sighting.minute)}"</small>
    </span>
  </span>
}
