// Counts how often each kind of verdict is given, over many made-up records.
import random
import ./verdicts { Verdict }

// Each is in percent of the records.
pub data Rates {
  slowing: F64,
  slowing_or_jumped: F64,
  missed: F64,    // anything but slowing
  unlisted: F64,  // on neither of the report's lists
}

// `verdict_on` judges one record, which it draws with the generator that the seed starts. So the
// records are the same on every run.
pub fn measure(record_count: Size, verdict_on: fn(Int, edit random.Rng) -> Verdict) -> Rates {
  verdicts = List.filled_by(record_count, seed => {
    var rng = random.new(seed)
    verdict_on(seed, edit rng)
  })

  Rates {
    slowing: percent(verdicts, it => it is :slowing),
    slowing_or_jumped: percent(verdicts, it => it is :slowing | :jumped),
    missed: percent(verdicts, it => it is not :slowing),
    unlisted: percent(verdicts, it => it is :steady | :too_few),
  }
}

fn percent(verdicts: [Verdict], is_counted: fn(Verdict) -> Bool) -> F64 {
  F64(100 * verdicts.count(is_counted)) / F64(verdicts.size)
}
