// The screen that lists the ranger's answers, with the count that each one left.
import ../casebook { Answer }
import ../changes
import ../count { Count }
import ../desk
import ../past_answers { count_in_row, implied_answers }
import ./choices { VerdictIcon }
import ./pair { SightingLine }

pub view Answers() {
  live answers = desk.casebook.answers

  <div class="stack">
    <section class="panel">
      <hgroup>
        <h2>"Your answers"</h2>
        <p>"Each bar is the range of counts that was left afterward."</p>
      </hgroup>
      <div class="entry start">
        <span class="about">"Before your answers"</span>
        <CountBar count={desk.opening_count}/>
      </div>
      if @answers.is_empty() {
        <p class="empty">"You haven't answered anything yet."</p>
      }
      <ol class="given" tabindex="-1">
        for i, answer in @answers key i row_height 61 {
          <Given answer={answer} number={i + 1}/>
        }
      </ol>
    </section>
    <Implied/>
  </div>
}

view Given(answer: Answer, number: Size) {
  live count = count_in_row(desk.review, min(number, desk.casebook.answers.size))

  <li class="entry">
    <About answer={answer} label="{number}"/>
    <CountBar count={@count}/>
    <Revise answer={answer} name="answer {number}">
      <button
        class="small ghost"
        aria-label="Take back answer {number}"
        on.click={changes.take_back(answer)}
      >
        "Take back"
      </button>
    </Revise>
  </li>
}

view Implied() {
  live implied = implied_answers(desk.review)

  if not @implied.is_empty() {
    <section class="panel">
      <hgroup>
        <h2>"Settled without asking"</h2>
        <p>
          "These follow from your other answers. Try to reverse one, and you'll see the chain that decides it."
        </p>
      </hgroup>
      <ul class="implied">
        for answer in @implied key (answer.a, answer.b) row_height 61 {
          ids = [answer.a, answer.b].map(position => desk.corrected_survey.sightings[position].id)
          <li class="entry">
            <About answer={answer} label=""/>
            <Revise answer={answer} name={ids.join(" and ")}></Revise>
          </li>
        }
      </ul>
    </section>
  }
}

view About(answer: Answer, label: Str) {
  <div class="about">
    <span class="position">{label}</span>
    <SightingLine position={answer.a}/>
    <span class="verdict {answer.verdict.name}">
      <VerdictIcon verdict={answer.verdict}/>{answer.verdict.name}
    </span>
    <SightingLine position={answer.b}/>
  </div>
}

view Revise(answer: Answer, name: Str, children: view()) {
  <div class="revise">
    <button
      class="small ghost"
      aria-label="Reverse {name}"
      on.click={changes.answer(Answer { ..answer, verdict: answer.verdict.opposite() })}
    >
      "Reverse"
    </button>
    children()
  </div>
}

// The scale has a step for each whole number. It only grows if an answer overruled both volunteers.
view CountBar(count: Count) {
  (opening, now) = (desk.opening_count, desk.outlook.count)
  lowest = min(min(opening.fewest, now.fewest), count.fewest)
  steps = max(max(opening.most, now.most), count.most) - lowest + 1

  <div class="count-bar">
    <span class="scale">
      <span
        style.margin-left="{F64(count.fewest - lowest) * 100.0 / F64(steps)}%"
        style.width="{F64(count.doubt() + 1) * 100.0 / F64(steps)}%"
      ></span>
    </span>
    <strong>{count.label()}</strong>
  </div>
}
