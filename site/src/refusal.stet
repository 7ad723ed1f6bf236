// A change that wasn't made, and the chain that the ranger is shown for it.
import ./casebook { Answer, Casebook }
import ./chain { Link, is_unbroken }
import ./grouping { Conflict }
import ./review { is_contradiction, says_same }

// What the ranger was doing: giving one answer, saving a lineup's marks, or something else.
pub type Attempt = answer(Answer) | marks(List<Answer>) | other

// Whether the answer is one of those that were being given, and so isn't saved.
pub fn Attempt.gives(self, answer: Answer) -> Bool {
  match self {
    :answer(given) => given == answer
    :marks(marks) => marks.has(answer)
    :other => false
  }
}

pub type Refusal {
  pub readonly proposed: Casebook,
  pub readonly attempt: Attempt,
  pub readonly conflict: Conflict,
}
  // The page draws this chain as it is, so every step that the ranger sees is true.
  claim is_contradiction(@proposed, @conflict)

pub fn Refusal.new(proposed: Casebook, attempt: Attempt, conflict: Conflict) -> Refusal {
  proved require is_contradiction(proposed, conflict)
  claim identical(result.proposed, proposed) and result.attempt == attempt

  Refusal { proposed, attempt, conflict: Conflict { ..conflict, chain: shortened(conflict.chain) } }
}

spec fn are_true_joins(casebook: Casebook, steps: [Link]) -> Bool {
  every step in steps { says_same(casebook, step) }
}

// If both volunteers put one sighting with a second, and that with a third, then they put the first
// with the third. So a run of their agreements can be shown as one step.
fn shortened(chain: [Link]) -> List<Link> {
  proved require every i in 1..chain.size { chain[i - 1].to == chain[i].from }
  claim every from: Size, to: Size {
    if is_unbroken(chain, from, to) { is_unbroken(result, from, to) }
  }

  claim every casebook: Casebook {
    if are_true_joins(casebook, chain) { are_true_joins(casebook, result) }
  }

  var steps = List<Link>()
  for at, step in chain {
    invariant if at > 0 {
      steps.size > 0 and steps[steps.size - 1].to == chain[at - 1].to
    }

    follows_agreement = steps.last() is some(last) and last.reason is :both_volunteers
    if follows_agreement and step.reason is :both_volunteers {
      steps[steps.size - 1].to = step.to
    } else {
      steps.push(step)
    }
  }

  steps
}
