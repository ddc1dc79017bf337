// Changes in pencil, which lie over a day that another tab may go on changing.
import ./day { Day, Edit }

// `under` is the day that she made the changes to.
pub data Trial { under: Day, changes: List<Edit> = [] }

// The same changes, made to `day` instead.
pub fn Trial.moved_to(self, day: Day) -> Trial { Trial { under: day, changes: @changes } }
