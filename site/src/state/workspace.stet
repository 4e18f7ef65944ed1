// The open project, and the plan that follows from it.
import ../rules/examples { Example }
import ../rules/marks { marks }
import ../rules/plan { untangle }
import ../rules/sequence { indexes }

pub var project = Example.library.project()
pub live plan = untangle(@project)

// Whether the grid is in working order, or else in the order that the tasks are listed in.
pub var is_untangled = true

pub live listed_marks = marks(@project, indexes(@project.size()))
pub live shown_order = if @is_untangled { @plan.order } else { indexes(@project.size()) }
pub live shown_marks = if @is_untangled { @plan.marks } else { @listed_marks }

pub fn show_untangled(is_wanted: Bool) { @is_untangled = is_wanted }
