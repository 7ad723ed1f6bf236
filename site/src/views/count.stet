// The range of possible counts, in figures and as a row of cats.
import ../count { Count }
import ../desk

// A longer row would be too small to count along.
const most_heads = 60

type Head = certain | possible | ruled_out

fn head_at(position: Int, count: Count) -> Head {
  if position < count.fewest { return :certain }
  if position < count.most { :possible } else { :ruled_out }
}

pub view CountBanner() {
  live count = desk.outlook.count
  live heads = max(@count.most, desk.opening_count.most)

  <div class="banner">
    <p class="count" role="status">
      <strong>{@count.label()}</strong>
      if @count.most == 1 { " cat" } else { " cats" }
    </p>
    <div class="tally">
      if @heads <= most_heads {
        <div class="heads" aria-hidden="true">
          for position in 0..@heads { <CatHead head={head_at(position, @count)}/> }
        </div>
      }
      <p class="progress">{progress(@count)}</p>
    </div>
  </div>
}

fn progress(count: Count) -> Text {
  var sentences = List<Text>()
  if desk.outlook.is_agreed() { sentences.push("Agreed.") }
  if not desk.outlook.questions.is_empty() {
    open = desk.outlook.questions.size.with_noun("open question", "open questions")
    sentences.push("At least {count.fewest}, and perhaps {count.doubt()} more. {open}.")
  }

  if desk.outlook.pairs_to_check() > 0 { sentences.push("{desk.outlook.left_to_check()}.") }
  if count != desk.opening_count {
    sentences.push("Before your answers: {desk.opening_count.label()}.")
  }

  if not count.is_exact {
    sentences.push("The groups are too tangled to search fully, so the true fewest may be higher.")
  }

  sentences.join(" ")
}

view CatHead(head: Head) {
  <svg class="head {head.name}" viewBox="0 0 32 30">
    <path d="M4 2.5 11 8q5-1.6 10 0l7-5.5q1.8 6 .7 11.5Q31 27.5 16 27.5T3.3 14Q2.2 8.5 4 2.5Z"/>
    <ellipse cx="10.8" cy="17" rx="1.9" ry="2.4"/>
    <ellipse cx="21.2" cy="17" rx="1.9" ry="2.4"/>
  </svg>
}
