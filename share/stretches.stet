// A stretch is a part of the line that has a limit: the turbine, or the wire that leads to a pole.
// A wire has the id and the name of its pole.

// The turbine's id. Poles are numbered from 1.
pub const turbine = 0

// `route` has the ids of this stretch and of each one that feeds it, ending with the turbine.
pub data Stretch { key id: Int, name: Text, route: List<Int>, limit: Int }

pub fn Stretch.is_turbine(self) -> Bool { @id == turbine }
pub fn Stretch.fed_from(self) -> Int? { @route.get(1) }
