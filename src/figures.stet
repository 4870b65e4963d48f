// Recovery and rock quality (RQD), for one run or several.
import ./holes { Entry }
import ./runs { Run }

// What the runs count for, in millimetres. These are wide enough for the sum of any number of runs.
pub type Figures {
  pub readonly drilled: i128,
  pub readonly recovered: i128,
  pub readonly sound: i128,
}
  claim 0 < @drilled and 0 <= @sound <= @recovered <= @drilled

// How much of some core from a run counts: all of it, up to the run's length.
pub spec fn counted(core: Int, run: Run) -> Int {
  if run.depths.top + core > run.depths.bottom { run.depths.bottom - run.depths.top } else { core }
}

pub fn Figures.of(run: Run) -> Figures {
  claim result.drilled == run.depths.bottom - run.depths.top
  claim result.recovered == counted(run.recovered, run) and result.sound == counted(run.sound, run)

  // The sound length is limited too, or RQD could exceed recovery.
  length = run.depths.length()
  Figures { drilled: length, recovered: min(run.recovered, length), sound: min(run.sound, length) }
}

pub fn Figures.plus(self, other: Figures) -> Figures {
  claim result.drilled == @drilled + other.drilled
  claim result.recovered == @recovered + other.recovered and result.sound == @sound + other.sound

  Figures {
    drilled: @drilled + other.drilled,
    recovered: @recovered + other.recovered,
    sound: @sound + other.sound,
  }
}

// Whether some figures are the totals of what these runs count for.
pub spec fn is_total(figures: Figures, entries: [Entry]) -> Bool {
  figures.drilled == entries.sum(entry => entry.run.depths.bottom - entry.run.depths.top)
    and figures.recovered == entries.sum(entry => counted(entry.run.recovered, entry.run))
    and figures.sound == entries.sum(entry => counted(entry.run.sound, entry.run))
}

// One run's excess never makes up for another's loss: a hole is short by all that its runs lost.
pub proof fn no_loss_is_hidden(total: Figures, entries: [Entry]) {
  require is_total(total, entries)

  claim total.drilled - total.recovered
    == entries.sum(entry => max(entry.run.depths.length() - entry.run.recovered, 0))
}

// Whether `tenths` is the nearest tenth of a percent to `part` of `whole`, with halves rounded up.
spec fn is_rounded(tenths: Int, part: Int, whole: Int) -> Bool {
  (2 * tenths - 1) * whole <= 2000 * part < (2 * tenths + 1) * whole
}

// In tenths of a percent.
pub fn Figures.recovery(self) -> i128 {
  claim is_rounded(result, @recovered, @drilled)
  claim result <= 1000

  @share(@recovered)
}

// In tenths of a percent.
pub fn Figures.quality(self) -> i128 {
  claim is_rounded(result, @sound, @drilled)
  claim 0 <= result <= @recovery()

  @share(@sound)
}

fn Figures.share(self, part: i128) -> i128 { (2000 * part + @drilled) / (2 * @drilled) }

// Whether a text is a number with one decimal place, which comes to this many tenths.
spec fn reads_as(text: [u8], tenths: Int) -> Bool {
  text.size >= 3
    and text[text.size - 2] == '.'
    and '0' <= text[text.size - 1] <= '9'
    and parsed_int(text[..text.size - 2]) is some(units)
    and 10 * units + Int(text[text.size - 1]) - 48 == tenths
}

// Whether a text gives `part` of `whole` as a percentage, to the nearest tenth.
pub spec fn is_percentage(text: [u8], part: Int, whole: Int) -> Bool {
  any tenths: i128 { is_rounded(tenths, part, whole) and reads_as(text, tenths) }
}

// Whether two texts give a recovery of at most 100.0, and an RQD that's no more than that.
pub spec fn are_in_bounds(recovery: [u8], quality: [u8]) -> Bool {
  any high: i128 {
    any low: i128 {
      reads_as(recovery, high) and reads_as(quality, low) and low <= high <= 1000
    }
  }
}

pub fn percent(tenths: i128) -> Text {
  require tenths >= 0
  claim reads_as(result, tenths)

  "{tenths / 10}.{tenths % 10}"
}
