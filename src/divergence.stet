// Where a candidate parted from the live version.

import tasks
import ./service { Service }
import ./trace { Call }

// A step is named by its index in the trace's `steps`.
pub type Difference<S: Service> =
  // After this many calls, it made one that the live version didn't, or didn't make as often.
  | unrecorded(Size, Call<S>)
  // It asked for the first of these steps after the second, and no rule lets them swap.
  | out_of_order(Size, Size)
  // It never asked for this step, and no rule lets it be skipped.
  | unused(Size)
  // Its calls were allowed, but it gave this other answer.
  | answer(S.Answer)
  // It panicked, here if the runtime can tell.
  | panicked(tasks.StopDetails?)
  | out_of_time
  | out_of_memory
