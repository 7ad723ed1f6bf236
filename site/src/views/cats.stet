// The catalog's screen, with a card for each cat and a map of their ranges.
import extra/zoomable { Zoomable }
import ../comparison
import ../desk
import ../profile { Profile }
import ../status { Status, status_of }
import ../survey { Volunteer }
import ../tally { nicknames_in }
import ../when
import ./cat_name { CatName }
import ./files { Downloads }
import ./map { RangeShape, SurveyMap, color_count }
import ./pair { SightingLine }
import ./sketch { Sketch }

pub view Cats() {
  // A cat is known here by its first sighting.
  var hovered: Size? = none
  var focused: Size? = none

  <div class="with-sidebar">
    <section class="panel">
      <header><Heading/><Downloads/></header>
      <div class="cards">
        for i, cat in desk.profiles {
          // A card that only scrolls under a resting mouse gets no pointermove.
          <Card
            cat={cat}
            status={status_of(desk.outlook, i, cat.members)}
            data-color={i % color_count}
            on.pointermove={@hovered = cat.first}
            on.pointerleave={@hovered = none}
            on.focusin={(@focused, @hovered) = (cat.first, none)}
            on.focusout={@focused = none}
          />
        }
      </div>
    </section>
    <aside>
      <Ranges pointed_at={@hovered else @focused}/>
      <Unassigned/>
    </aside>
  </div>
}

view Heading() {
  live is_agreed = desk.outlook.is_agreed()
  live placed = desk.catalog.cats.sum(cat => cat.size)

  <hgroup>
    <h2>
      if @is_agreed {
        "The agreed catalog: {desk.profiles.size.with_noun("cat", "cats")}"
      } else {
        "The catalog so far: {desk.profiles.size} groups"
      }
    </h2>
    <p>
      "{@placed.with_noun("sighting is", "sightings are")} assigned, and {desk.catalog.unassigned.size} unassigned."
      if not @is_agreed { " Some of these groups may yet be the same cat." }
    </p>
  </hgroup>
}

view Card(cat: Profile, status: Status, ...article) {
  <article class="cat" tabindex="-1" aria-label={cat.name} ...>
    <div class="portrait flashlit">
      <Sketch markings={cat.usual_markings()}/>
      if status is not :agreed { <span class="badge warning">{status.label}</span> }
    </div>
    <CatName cat={cat}/>
    <dl>
      <dt>"Range"</dt>
      <dd class="range-size">{cat.range.label()}</dd>
      <dt>"Cameras"</dt>
      <dd>{cat.cameras().map(it => it.word).join(", ")}</dd>
      <dt>"Seen"</dt>
      <dd>{dates(cat)}</dd>
      for volunteer in Volunteer.all {
        nicknames = nicknames_in(cat.sightings, volunteer).map(it => it.word)
        <dt>{desk.volunteers.of(volunteer)}</dt>
        <dd>
          if nicknames.is_empty() { "no nickname" } else { {nicknames.join(", ")} }
        </dd>
      }
    </dl>
    <p class="ids">{cat.sightings.map(it => it.id).join(" ")}</p>
  </article>
}

fn dates(cat: Profile) -> Text {
  (first, last) = cat.first_and_last()
  if cat.members.size == 1 { return "once, on {when.day(first)}" }
  "{cat.members.size} times, {when.days(first, last)}"
}

view Ranges(pointed_at: Size?) {
  live shown = desk.profiles.first_where(cat => cat.first == pointed_at)

  <section class="panel ranges">
    <hgroup>
      <h2>"Ranges"</h2>
      <p>
        if @shown is some(cat) {
          "{cat.name}: {cat.range.label()}"
        } else {
          "Point at a cat to pick out its range."
        }
      </p>
    </hgroup>
    <Zoomable class="zoom" label="Map of the ranges">
      <SurveyMap label="The range of each cat" featured={@shown?.sightings else []}>
        for i, cat in desk.profiles {
          <RangeShape
            range={cat.range}
            data-color={i % color_count}
            class.picked={cat.first == pointed_at}
            class.faded={@shown is not none and cat.first != pointed_at}
          />
        }
      </SurveyMap>
    </Zoomable>
  </section>
}

view Unassigned() {
  <section class="panel">
    <hgroup>
      <h2>"Unassigned"</h2>
      <p>
        if desk.catalog.unassigned.is_empty() {
          "Every sighting belongs to a cat."
        } else {
          "These aren't in the count. Pick one to compare it with a cat."
        }
      </p>
    </hgroup>
    <ul class="unassigned">
      for position in desk.catalog.unassigned {
        <li>
          <button
            class="plain"
            disabled={not comparison.is_possible}
            on.click={comparison.show_with_any(position)}
          >
            <SightingLine position={position}/>
          </button>
        </li>
      }
    </ul>
  </section>
}
