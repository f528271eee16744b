// All that a new house has to answer to.
import ../brief { Brief }
import ../rules/plan { Room, Shaft }

// The locked rooms come from the previous house, whose shaft has to stay as it was in each of them.
pub data Commission { brief: Brief, locked: List<Room> = [], previous_shaft: Shaft? = none }
