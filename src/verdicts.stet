// What can be found about a movement, and the figures that go with it.
import ./spans { Instant }

// The cases go from the least serious to the most.
pub table Verdict | text: Str {
  too_few         | "too few travels to tell"
  steady          | "not slowing"
  unclear         | "can't be told apart from the wind"
  erratic         | "slower, but not steadily"
  no_temperature  | "slower, but the temperature isn't known"
  no_wind         | "slower, but the wind isn't known"
  jumped          | "suddenly slower"
  slowing         | "SLOWING"
}

// Whether the verdict says that the part is at fault, and not the weather.
pub fn Verdict.is_naming(self) -> Bool { self is :slowing | :jumped }

// Whether it's on one of the report's two lists.
pub fn Verdict.is_listed(self) -> Bool { self is not :too_few | :steady }

// The travel time at the start and at the end of a period, and about when each was measured.
pub data Change { before: F64, before_time: Instant, after: F64, after_time: Instant }

pub fn Change.growth(self) -> F64 { @after - @before }

pub fn Change.is_slower_by(self, threshold: F64) -> Bool {
  @growth() > 0.0 and @growth() >= threshold * @before
}

// Whether it's under the threshold, and can be trusted to be. `margin` is how far out the allowance
// may be, which can be so far that a change of twice the threshold would look like this one.
pub fn Change.is_steady(self, threshold: F64, margin: F64) -> Bool {
  least_growth = threshold * @before
  could_hide_slowing = margin > least_growth and @growth() + margin > 2.0 * least_growth
  not @is_slower_by(threshold) and not could_hide_slowing
}

// A verdict, and the change that it rests on.
pub data Finding { verdict: Verdict, change: Change? }

pub fn Finding.figures(self) -> Change { @change else panic("only too_few has no change") }

// Of equal verdicts, that with the larger change wins. If all are steady, the first does.
pub fn most_serious(findings: [Finding]) -> Finding {
  claim any it in findings { it.verdict == result.verdict }
  claim every it in findings { Int(it.verdict) <= Int(result.verdict) }

  var worst = findings[0]
  for other in findings {
    is_larger = other.verdict is not :steady and other.figures().growth() > worst.figures().growth()
    if Int(other.verdict) > Int(worst.verdict) or (other.verdict == worst.verdict and is_larger) {
      worst = other
    }
  }

  worst
}

// What's found if the wind readings are taken to be good, and if they're taken to be rough.
pub data Judgement { ordinary: Finding, rough: Finding }

// For a finding that doesn't depend on how good the readings are.
pub fn Judgement.in_any_wind(finding: Finding) -> Judgement {
  Judgement { ordinary: finding, rough: finding }
}

// Each finding keeps its figures.
pub fn Judgement.with_verdict(self, verdict: Verdict) -> Judgement {
  Judgement { ordinary: Finding { ..@ordinary, verdict }, rough: Finding { ..@rough, verdict } }
}

// Only a finding that names the part gets this verdict instead.
pub fn Judgement.without_naming(self, verdict: Verdict) -> Judgement {
  renamed = @with_verdict(verdict)
  Judgement {
    ordinary: if @ordinary.verdict.is_naming() { renamed.ordinary } else { @ordinary },
    rough: if @rough.verdict.is_naming() { renamed.rough } else { @rough },
  }
}

pub fn Judgement.take_wind_as_rough(edit self) { @ordinary = @rough }

// Whether taking the readings as rough would move the part off "Slowing down".
pub fn Judgement.needs_good_wind(self) -> Bool {
  @ordinary.verdict is :slowing and @rough.verdict is not :slowing
}
