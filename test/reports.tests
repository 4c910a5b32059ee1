// Analyzes a cloth with a faultless scanner.

import /core/cloth { Cloth }
import /core/margins { Margins }
import /core/sample { Crossing }
import /core/search { NoRepeat }
import /weave { Options, Report, analyze }

// This also checks that the scanner is never asked about a margin.
pub fn report_on(cloth: Cloth, options: Options = Options {}) -> Report {
  analyze(cloth.sample(), options, (a, b) => {
    expect is_inside(a, cloth, options.margins) and is_inside(b, cloth, options.margins)
    cloth.compare(a, b)
  })
}

fn is_inside(at: Crossing, cloth: Cloth, margins: Margins) -> Bool {
  margins.left <= at.x < cloth.rows[0].size - margins.right
    and margins.top <= at.y < cloth.rows.size - margins.bottom
}

pub type Outcome = accepted(Report) | refused(NoRepeat)

pub fn outcome_of(cloth: Cloth, options: Options) -> Outcome {
  report = report_on(cloth, options) catch NoRepeat(why) { return :refused(why) }
  :accepted(report)
}
