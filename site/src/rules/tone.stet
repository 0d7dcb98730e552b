// Whether a note on a flag or a peg is good news.
pub type Tone = good | fair | poor
