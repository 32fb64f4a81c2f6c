// Shows limits that have been accepted, on both charts.
import icons { Icon }
import messages { translate }
import ./rules/logbook { Reference }
import ./rules/standard { Standard }
import ./rules/wafer { Measure }
import ./words

table Say                     | text: Literal? {
  limits_from(baseline: Text) | `Limits from {baseline}`
  usually(middle: Text)       | `usually {middle} nm`
}

Say is translated

pub view ReferenceLimits(reference: Reference, children: view()) {
  <div class="reference">
    <h3>{say(:limits_from(words.baseline_name(reference.learned_by)))}</h3>
    <FixedLimits standard={reference.standard}/>
    children()
  </div>
}

pub view FixedLimits(standard: Standard) {
  <dl class="figures">
    for measure in Measure.all {
      limits = standard.limits(measure)
      <div>
        <dt><Icon name={icons.lock}/>" {words.measure_name(measure)}"</dt>
        <dd>"{words.range(limits)} " <small>{say(:usually("{limits.middle}"))}</small></dd>
      </div>
    }
  </dl>
}
