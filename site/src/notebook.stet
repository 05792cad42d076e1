// The survey that's open, and what follows from it.
import ./example { example_survey }
import ./rules/analysis { analyze }

pub var survey = example_survey()
pub live found = analyze(@survey)
