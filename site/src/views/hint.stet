// What the neighbor says over the fence.
import ../rules/compass { Heading }
import ../rules/family { Relative }
import ../rules/neighbor { Hint }
import ../rules/neighborhood { Delay }
import ./faces { NeighborsFace }

pub view NeighborsHint(hint: Hint) {
  <div class="hint">
    <ul>
      for relative in Relative.all {
        finding = hint.findings.get(relative)
        <li class={relative.name}>
          <b>"{relative.title}: "</b>
          "{either(finding.delays)} behind, {whereabouts(finding.bearings)}"
        </li>
      }
    </ul>
    <svg viewBox="-32 -28 60 50" role="img" aria-label="The neighbor says"><NeighborsFace/></svg>
    <p>{advice(hint)}</p>
  </div>
}

fn either(delays: [Delay]) -> Text {
  var numbers = delays.map(delay => "{delay}")
  last = numbers.pop() else panic("the true delay always fits")
  if numbers.is_empty() { last } else { "{numbers.join(", ")} or {last}" }
}

fn whereabouts(bearings: [Heading]) -> Text {
  if bearings is [only] { compass.label(only) } else { "{bearings.size} bearings" }
}

fn advice(hint: Hint) -> Text {
  match hint.advice {
    :bolt_here => "Bolt it here."
    :turn_to_safety => "{compass.label(hint.heading)} is safe."
    :try_turning => "Try {compass.label(hint.heading)}."
    :hold => "Hold it."
  }
}
