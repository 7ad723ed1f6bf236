// The screen that shows how the two volunteers' groups line up.
import ../desk
import ../matching { Cluster, Split, clusters_of }
import ../queue
import ../screens
import ../strands { Column, spacing }
import ../survey { Volunteer }
import ./journeys { Journeys }
import ./map { color_count }

pub view Volunteers() {
  live names = desk.volunteers
  live clusters =
    clusters_of(desk.corrected_survey, desk.time_order).sorted_by(cluster => -cluster.splits().size)

  <div class="with-sidebar">
    <section class="panel">
      <hgroup>
        <h2>"Where {@names.first} and {@names.second} differ"</h2>
        <p>
          "Each strand is a sighting, from {@names.first}'s nickname on the left to {@names.second}'s on the right. "
          "Strands take the same color as they're found to be one cat."
        </p>
      </hgroup>
      if @clusters.is_empty() { <p class="empty">"Neither volunteer named any sighting."</p> }
      for cluster in @clusters { <ClusterRow cluster={cluster}/> }
    </section>
    <aside><Journeys/></aside>
  </div>
}

view ClusterRow(cluster: Cluster) {
  live open = desk.outlook.questions.filter(question => cluster.members.has(question.a))
  live cats = Set.of(cluster.members.filter_map(member => desk.catalog.cat_of(member))).size

  <article class="cluster">
    <Strands cluster={cluster}/>
    <div class="findings">
      <ul>
        for finding in findings(cluster) { <li>{finding}</li> }
      </ul>
      if @open.first() is some(question) {
        <button
          class="small"
          on.click={
            queue.pick(question)
            screens.show(:questions)
          }
        >
          {@open.size.with_noun("open question", "open questions")}
        </button>
      } else {
        <span class="badge success">"Settled: {@cats.with_noun("cat", "cats")}"</span>
      }
    </div>
  </article>
}

fn findings(cluster: Cluster) -> List<Text> {
  var sentences = cluster.splits().map(split => describe(split))
  for volunteer in Volunteer.all {
    unplaced = cluster.unplaced_by(volunteer)
    if unplaced == 0 { continue }
    sentences.push("{desk.volunteers.of(volunteer)} couldn't place {unplaced} of these.")
  }

  if sentences.is_empty() { sentences.push("They sorted these alike.") }
  is_rejected = desk.review.grouping.aparts.any(link => {
    link.reason is :too_fast and cluster.members.has(link.from) and cluster.members.has(link.to)
  })

  if is_rejected {
    sentences.push("One cat would have to travel too fast to be all of these.")
  }

  sentences
}

fn describe(split: Split) -> Text {
  names = desk.volunteers
  parts = split.parts.map(part => part.word)
  listed = "{parts[..parts.size - 1].join(", ")} and {parts[parts.size - 1]}"
  "{names.of(split.joiner.other())} split {names.of(split.joiner)}'s {split.nickname} into {listed}."
}

view Strands(cluster: Cluster) {
  live left = Column.of(cluster, :first)
  live right = Column.of(cluster, :second)
  live height = max(@left.height, @right.height)
  live cats = Set.of(cluster.members.filter_map(member => desk.catalog.cat_of(member))).keys()

  <div class="strands">
    <Names column={@left}/>
    <svg viewBox="0 0 100 {@height}" height={@height} preserveAspectRatio="none" aria-hidden="true">
      for i, member in cluster.members key member {
        // The shorter column is centered beside the taller one.
        from = @left.ends[i] + (@height - @left.height) / 2.0
        to = @right.ends[i] + (@height - @right.height) / 2.0
        <path
          class="strand"
          data-color={desk.catalog.cat_of(member)
            .map(cat => (@cats.find(cat) else 0) % color_count)}
          d="M0 {from}C50 {from} 50 {to} 100 {to}"
          stroke-width={spacing(cluster) * 0.6}
        >
          <title>{desk.corrected_survey.sightings[member].id}</title>
        </path>
      }
    </svg>
    <Names column={@right}/>
  </div>
}

view Names(column: Column) {
  <ul class="names">
    for name in column.boxes {
      <li class.unplaced={name.nickname.is_empty()} style.height="{name.height}px">
        <span title={name.nickname}>
          if name.nickname.is_empty() { "Not placed" } else { {name.nickname} }
        </span>
        " "
        <small>"{name.count}"</small>
      </li>
    }
  </ul>
}
