// The town that's being planned, and its plan.
import ../rules/bells
import ../rules/founding
import ../rules/plan { Plan }

pub const first_seed = 1

pub var plan = Plan(founding.found(first_seed))

pub live spare_buses = bells.spare_buses(@plan)
