// The story's argument, and what the evidence has to say against it.
import icons { Icon }
import ./swatch { Swatch }
import ../state/desk
import ../state/editor
import ../state/evidence { Finding }
import ../state/picture
import ../wording/names
import ../wording/problems
import ../wording/record

pub view Verdict() {
  live count = evidence.findings.size

  <section class="verdict" aria-label="Verdict">
    if not desk.story.account.argument.is_blank() {
      <blockquote>{desk.story.account.argument}</blockquote>
    }
    <header class.fits={@count == 0} role="status">
      <h2>
        if @count == 0 {
          <Icon name={icons.badge_check}/>"This story fits the evidence"
        } else {
          <Icon name={icons.triangle_alert}/>{@count.with_noun("contradiction", "contradictions")}
        }
      </h2>
      <p class="likeness">"Its finished section matches {evidence.percent_alike}% of the wall."</p>
    </header>
    if @count == 0 { <Agreement/> }
    <ol class="findings">
      for finding in evidence.findings { <Card finding={finding}/> }
    </ol>
  </section>
}

view Agreement() {
  <p class="agreement">
    "{record.agreement(evidence.record)} "
    "That makes it possible, and other stories may be too."
  </p>
}

view Card(finding: Finding) {
  live is_spotlit = evidence.spotlight?.number == finding.number

  <li class="finding" class.spotlit={@is_spotlit}>
    <button
      class="plain headline"
      aria-pressed={@is_spotlit}
      on.click={picture.single_out(finding)}
    >
      <span class="flag" aria-hidden="true">"{finding.number}"</span>
      <strong>{problems.headline(finding.problem, desk.legend)}</strong>
    </button>
    <p>{problems.explanation(finding.problem, evidence.finished, desk.legend)}</p>
    <div class="culprits">
      for index in finding.culprits {
        clip = editor.clips.get(index) else continue
        <button
          class="plain culprit"
          aria-label="Select {names.title(clip, desk.legend)}"
          on.click={editor.select(index)}
        >
          <Swatch clip={clip}/>{names.title(clip, desk.legend)}
        </button>
      }
    </div>
  </li>
}
