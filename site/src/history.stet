// The plans that Undo and Redo go back and forth between.
import extra/undo { History }
import ./gestures
import ./plan { Plan }

// Undo is the only way back to deleted work, so no step is ever forgotten.
var steps = History<Plan>.new(max_steps: Size.largest())
pub live can_undo = @steps.can_undo()
pub live can_redo = @steps.can_redo()

// The gesture that made the latest step, whose further changes belong to that step too.
var latest_gesture: Int? = none

// All the changes of one gesture are undone together, and any other change is a step by itself.
pub fn record(before: Plan, is_gesture: Bool) {
  if not (is_gesture and @latest_gesture == gestures.current) { @steps.record(before) }
  @latest_gesture = if is_gesture { gestures.current } else { none }
}

// These two take the plan as it is now, and return the one to go to, if there is one.
pub fn step_back(take plan: Plan) -> Plan? {
  @latest_gesture = none
  if @steps.undo(edit plan) { plan } else { none }
}

pub fn step_forward(take plan: Plan) -> Plan? {
  @latest_gesture = none
  if @steps.redo(edit plan) { plan } else { none }
}

pub fn forget() {
  @latest_gesture = none
  @steps.clear()
}
