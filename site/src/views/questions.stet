// The screen on which the ranger answers the open questions, one at a time.
import ../desk
import ../queue
import ../screens
import ./choices { Choices }
import ./clues { MarkingBars, PairMap }
import ./pair { Opinions, SideBySide }
import ./sketch { Sketch }

const most_listed = 6
const most_in_gallery = 28

pub view Questions() {
  if queue.current is some(question) {
    <div class="with-sidebar">
      <section class="panel" aria-label="Question">
        <header>
          <hgroup>
            <h2>"Are these the same cat?"</h2>
            <Opinions a={question.a} b={question.b}/>
          </hgroup>
          <button class="small" disabled={queue.waiting.size < 2} on.click={queue.postpone()}>
            "Ask me later"
          </button>
        </header>
        <SideBySide a={question.a} b={question.b} key={(question.a, question.b)}/>
        <Choices
          if_same={question.if_same}
          if_different={question.if_different}
          on.choose={queue.answer(value)}
        />
        <MarkingBars a={question.a} b={question.b}/>
      </section>
      <aside>
        <section class="panel" aria-label="Where they were seen">
          <PairMap a={question.a} b={question.b}/>
        </section>
        <UpNext/>
      </aside>
    </div>
  } else if desk.outlook.is_agreed() {
    <Finished/>
  } else {
    <LookalikesLeft/>
  }
}

view UpNext() {
  live others = queue.waiting.filter(question => question != queue.current)

  <section class="panel">
    <hgroup>
      <h2>"Up next"</h2>
      <p>"The questions that narrow the count most come first."</p>
    </hgroup>
    if @others.is_empty() {
      <p class="muted">"This is the last one."</p>
    }
    <ol class="up-next" tabindex="-1">
      for question in @others[..min(most_listed, @others.size)] key (question.a, question.b) {
        <li>
          <button class="plain" on.click={queue.pick(question)}>
            <span>"{name_of(question.a)} " <em>"and"</em> " {name_of(question.b)}"</span>
            <small>"{question.at_stake} sightings"</small>
          </button>
        </li>
      }
    </ol>
    if @others.size > most_listed {
      <p class="muted">"And {@others.size - most_listed} more"</p>
    }
  </section>
}

fn name_of(sighting: Size) -> Text { desk.profile_of(sighting)?.name else "" }

view LookalikesLeft() {
  <section class="panel finished">
    <h2>{desk.outlook.left_to_check()}</h2>
    <p>
      "No question is left. But a cat that was seen on just one or two dates may have been misnamed, "
      "so check each against the cats that look like it."
    </p>
    <button class="primary" on.click={screens.show(:lineups)}>"Check them in Lineups"</button>
  </section>
}

view Finished() {
  live unassigned = desk.catalog.unassigned.size

  <section class="panel finished">
    <h2>"Agreed: {desk.profiles.size.with_noun("cat", "cats")}"</h2>
    <p>
      "Nothing that the volunteers disagreed on is still open."
      if @unassigned > 0 {
        " {@unassigned.with_noun("sighting is", "sightings are")} unassigned, and not in the count."
      }
    </p>
    <div class="gallery">
      for cat in desk.profiles[..min(most_in_gallery, desk.profiles.size)] {
        <figure>
          <div class="flashlit"><Sketch markings={cat.usual_markings()}/></div>
          <figcaption>{cat.name}</figcaption>
        </figure>
      }
    </div>
    <button class="primary" on.click={screens.show(:catalog)}>
      "See the catalog and each cat's range"
    </button>
  </section>
}
