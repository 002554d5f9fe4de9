// How much work each method may do before another takes over, and where each number comes from.
//
// A problem's size is the number of its needs and sources. A pass is the effort of trying each of
// its routes once, which is the most that one search can take.

// Measured: the benchmark's largest recipes take about 2, and this leaves a margin. It's the one
// budget that a user could see change, since a restart may find another of the best allocations.
pub const searches_per_size = 8

// Follows from the method. Solving bit by bit takes 63 rounds of at most one search per size, and
// what comes before it fewer than 10 more. Any number from 73 up would do.
pub const most_searches_per_size = 100

// Measured: an impatient solver gets only half a search per size. With 8 in place of the half, the
// benchmark's 300 sizes that lack the second largest take nearly three times as long to rank.
pub const size_per_impatient_search = 2

// The rest were chosen by judgment. With any one of them four or more times as large or as small,
// the benchmark's rankings showed no clear change. Three of the longest weren't tried.

// An impatient solver also gets this many for each need that the free routes leave unmet.
pub const impatient_searches_per_need = 8

// A trial that starts from the recipe's plan gets this many, and one more for each pass that the
// plan took. Each search moves at least a unit, so a purchase this small never starts afresh.
pub const searches_to_resume = 4

// Each short need has its own search for the estimates, until they've taken this many.
pub const passes_to_estimate = 16

// A recipe's plan is kept for later trials only if it took more than this many.
pub const passes_to_keep_a_plan = 8
