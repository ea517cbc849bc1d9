// How much work a search may do. The problem is NP-hard, so that has to be limited. It's counted in
// steps, and not in time, so that a form gets the same finding on any machine. A step is about one
// look at a term of a conflict.
//
// These limits keep a request well within the time that `turns.long_request` gives it.

// For choosing a form's fields. It's about a second of work, or four under the largest rules. The
// look for a single change comes first and has no limit, but its steps count toward the batch's.
pub const steps_for_fields = 100_000_000

// For choosing its donor, on top of what the fields left over. It doesn't grow with the donors or
// the rules, so that a request ends in time.
pub const steps_for_donor = 5 * steps_for_fields

// A batch ends with the form that takes it this far.
pub const steps_per_batch = 2 * steps_for_fields

// Counts steps, as a clock counts time.
pub type Meter { pub readonly steps: Int = 0 }

// The reading that a meter mustn't pass.
pub type Deadline { steps: Int }

pub data OutOfSteps {}

pub fn Meter.new() -> Meter { Meter {} }

pub fn Meter.deadline_in(self, steps: Int) -> Deadline { Deadline { steps: @steps + steps } }

pub fn Deadline.later_by(self, steps: Int) -> Deadline { Deadline { steps: @steps + steps } }

pub fn Meter.count(edit self, steps: Size) { @steps += steps }

// Fails, and counts nothing, if the steps would pass the deadline.
pub fn Meter.count_within(edit self, steps: Size, deadline: Deadline) {
  if @steps + steps > deadline.steps { fail OutOfSteps {} }
  @count(steps)
}
