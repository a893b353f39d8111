// The courses. On each, the swimmer starts out straight at the origin, facing along the x axis.
import ./current { Current }
import ./gate { Gate }

pub data Course { title: Text, gates: List<Gate> = [], currents: List<Current> = [] }
