// What is known about one voyage.
import ./names { Code }

pub data Voyage { ship: Code, route: Code }
