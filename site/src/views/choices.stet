// The two answers, with the count that each would leave if that's known.
import icons { Icon }
import ../casebook { Verdict }
import ../count { Count }

pub view Choices(
  if_same: Count? = none,
  if_different: Count? = none,
  is_held: Bool = false,
  on.choose: Verdict,
) {
  <div class="choices">
    for verdict in Verdict.all {
      leads_to = if verdict is :same { if_same } else { if_different }
      <button
        class="choice {verdict.name}"
        aria-label={verdict.label}
        aria-describedby={if leads_to is not none { "if-{verdict.name}" }}
        aria-disabled={is_held}
        on.click={on.choose(verdict)}
      >
        <VerdictIcon verdict={verdict}/>
        <span>
          <strong>{verdict.label}</strong>
          if leads_to is some(count) {
            <small id="if-{verdict.name}">"leaves {count.label()}"</small>
          }
        </span>
      </button>
    }
  </div>
}

pub view VerdictIcon(verdict: Verdict) {
  <Icon name={if verdict is :same { icons.equal } else { icons.equal_not }}/>
}
