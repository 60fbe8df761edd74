// The package may not read a clock, so it times its work by what's left of a deadline that never
// comes, which `tasks.deadline_left` gives.

import tasks

// The runtime takes a much longer deadline for none at all.
const stopwatch_span = 30 * 365 * 24h

// Times are in whole milliseconds, so quick fetches only add up if they share one call of this.
internal fn with_stopwatch<R>(work: fn() -> R) -> R { tasks.limit_waits(stopwatch_span, work) }
