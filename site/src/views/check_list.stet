// What a listener would miss, and ways to mend it.
import icons { Icon }
import ../rules/clock
import ../rules/findings { Finding }
import ../rules/flattening
import ../rules/naming
import ../rules/piece { Audience }
import ../rules/remedies { Remedy }
import ../state/checks
import ../state/player
import ../state/studio

const thresholds: List<Int> = [0, 2, 5, 10, 25, 50]

pub view CheckList() {
  // Each month counts once: as flattened, or as a step that matters and is heard.
  live steps = flattening.steps(studio.piece, studio.heard)
  live audible = @steps.count(step => step.is_heard(studio.piece))
  live important = @audible + checks.found.sum(finding => finding.changes().size)

  <div class="stack" id="checks" tabindex="-1">
    <div class="fields">
      <label>
        "Heard on"
        <select
          value={studio.piece.audience}
          on.change={studio.change(piece => piece.audience = value)}
        >
          for audience in Audience.all { <option value={audience.name}>{audience.label}</option> }
        </select>
      </label>
      <label>
        "Changes that matter"
        <select
          value={studio.piece.matters_from}
          on.change={studio.change(piece => piece.matters_from = value)}
        >
          for percent in thresholds {
            <option value={percent}>
              {if percent == 0 { "Every change" } else { "{percent}% or more" }}
            </option>
          }
        </select>
      </label>
    </div>
    <p class="score" role="status">
      if @steps.is_empty() {
        "There are no changes to hear yet."
      } else if @important == 0 {
        "No month-to-month change is that large."
      } else {
        <span>
          <b>"{@audible.with_commas()} of {@important.with_commas()}"</b>
          " such changes move the pitch enough to hear."
        </span>
        <progress aria-hidden="true" value={@audible} max={@important}></progress>
      }
    </p>
    if checks.found.is_empty() {
      <p class="alert success">"The checks found nothing to mend."</p>
    } else {
      <ul>
        for at, finding in checks.found key at { <Card finding={finding}/> }
      </ul>
    }
  </div>
}

view Card(finding: Finding) {
  fn listen() {
    (from, until) = finding.excerpt()
    player.play(from, until: until)
  }

  fn mend(remedy: Remedy) {
    studio.change(piece => remedy.apply(edit piece, finding.passage))
    Window.focus("checks")
  }

  <li>
    <h4>{finding.headline(studio.piece)}</h4>
    <p class="detail">{finding.detail()}</p>
    if finding.changes().size > 1 { <EveryChange finding={finding}/> }
    <div class="row">
      <button
        class="ghost small"
        aria-label="Listen at {clock.minutes(finding.excerpt().0)}"
        on.click={listen()}
      >
        <Icon name={icons.play}/>
        {clock.minutes(finding.excerpt().0)}
      </button>
      for remedy in remedies.for_finding(studio.piece, finding, studio.heard) key remedy.label() {
        <button class="small remedy" on.click={mend(remedy)}>{remedy.label()}</button>
      }
    </div>
  </li>
}

// A long list scrolls, so it takes the focus for the keys to scroll it.
view EveryChange(finding: Finding) {
  live title = naming.title(studio.piece, finding.passage.content)

  <details>
    <summary>"All {finding.changes().size.with_commas()} changes"</summary>
    <ol tabindex="0" aria-label="Changes in {@title} that can't be heard">
      for at, change in finding.changes() key at {
        <li>"{naming.dated(change.before)} to {naming.dated(change.after)}"</li>
      }
    </ol>
  </details>
}
