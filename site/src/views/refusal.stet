// Shows the chain that an answer would have closed, and the ways to break it.
import widgets/dialog
import ../casebook { Answer }
import ../chain { Link }
import ../changes
import ../desk
import ../journey { trip }
import ../refusal { Attempt, Refusal }
import ./choices { VerdictIcon }
import ./pair { Line }

pub view RefusalDialog(refusal: Refusal) {
  apart = refusal.conflict.apart

  <dialog.AlertDialog class="refusal" aria-label="Refused" on.close={changes.accept_refusal()}>
    <h2>{title(refusal.attempt)}</h2>
    <div class="apart different">
      <VerdictIcon verdict={:different}/>
      <p>{why_apart(refusal)}</p>
      <WaysOut refusal={refusal} link={apart}/>
    </div>
    <p>"But this chain would make them one cat:"</p>
    <ol class="chain">
      <li class="stop"><Line sighting={refusal.proposed.sighting(apart.from)}/></li>
      for step in refusal.conflict.chain key step.to {
        <li class="step same" class.attempted={is_attempt(refusal, step)}>
          <span class="why">{why_joined(refusal, step)}</span>
          <WaysOut refusal={refusal} link={step}/>
        </li>
        <li class="stop"><Line sighting={refusal.proposed.sighting(step.to)}/></li>
      }
    </ol>
    <footer>
      <p class="muted">
        if refusal.proposed.corrections != desk.casebook.corrections {
          "These are the times as that change would leave them. "
        }
        if refusal.attempt is :marks(_) {
          "Nothing was saved, and your marks are still there to correct. If another link is wrong, break it to save them all."
        } else {
          "Nothing has changed. If one of these links is wrong, break it to go ahead."
        }
      </p>
      <button class="primary" autofocus on.click={changes.accept_refusal()}>
        "Leave it as it was"
      </button>
    </footer>
  </dialog.AlertDialog>
}

view WaysOut(refusal: Refusal, link: Link) {
  <span class="ways-out">
    if link.reason is :both_volunteers {
      for sighting in [link.from, link.to] {
        <button class="small" on.click={changes.retry_doubting(sighting)}>
          "Doubt {id_of(sighting)}"
        </button>
      }
    } else if answer_behind(refusal, link) is some(answer) and not refusal.attempt.gives(answer) {
      <button class="small" on.click={changes.retry_without(answer)}>
        "Take back answer {number_of(answer)}"
      </button>
    }
  </span>
}

fn title(attempt: Attempt) -> Text {
  if attempt is :marks(_) { return "These marks can't all be right" }
  :answer(answer) = attempt else return "That change would contradict your answers"
  both = "{id_of(answer.a)} and {id_of(answer.b)}"
  if answer.verdict is :same {
    "{both} can't be the same cat"
  } else {
    "{both} can't be different cats"
  }
}

fn why_apart(refusal: Refusal) -> Text {
  apart = refusal.conflict.apart
  (from, to) = (refusal.proposed.sighting(apart.from), refusal.proposed.sighting(apart.to))
  top_speed = refusal.proposed.top_speed
  answer = answer_behind(refusal, apart)
    else return "No cat could get from {from.id} to {to.id}: {trip(from, to, top_speed)}, where the top speed is {top_speed} km/h."
  source = if refusal.attempt.gives(answer) {
    attempted(refusal.attempt)
  } else {
    "Your answer {number_of(answer)}"
  }

  "{source} says that {from.id} and {to.id} are different cats."
}

fn why_joined(refusal: Refusal, step: Link) -> Text {
  answer = answer_behind(refusal, step) else return "Both volunteers put these together"
  if refusal.attempt.gives(answer) { return "{attempted(refusal.attempt)} would join these" }
  "Your answer {number_of(answer)} joined these"
}

fn attempted(attempt: Attempt) -> Str {
  if attempt is :marks(_) { "Your mark" } else { "This answer" }
}

fn answer_behind(refusal: Refusal, link: Link) -> Answer? {
  :answer(position) = link.reason else return none
  refusal.proposed.answers[position]
}

fn is_attempt(refusal: Refusal, link: Link) -> Bool {
  answer_behind(refusal, link) is some(answer) and refusal.attempt.gives(answer)
}

// The refused casebook may have dropped some answers, so they're numbered as in the saved one.
fn number_of(answer: Answer) -> Int {
  1 + (desk.casebook.answers.find(answer) else panic("every answer but the attempt is saved"))
}

fn id_of(sighting: Size) -> Text { desk.corrected_survey.sightings[sighting].id }
