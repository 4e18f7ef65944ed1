// Which of the panel's tabs is open.
pub table Tab | label: Str {
  assumptions | "Assumptions"
  work_order  | "Work order"
}

pub var current = Tab.assumptions

pub fn open(tab: Tab) { @current = tab }
