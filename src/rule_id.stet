// The id of a rule or a probe. A core numbers both from 0, in one series, as they're installed, and
// never reuses a number.
pub type RuleId = distinct Int
