// The plan that's being worked on, which is saved in the browser.
import storage
import ../rules/example { example }

const first_visit = example()

live saved = storage.slot("plan", first_visit.plan)

pub live plan = @saved.value
pub live layout = @plan.layout
