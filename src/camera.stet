// The heights that a walk is looked at from.
import ./sight { Height }

// `reach` is the greatest height that the camera can be lifted to.
pub data Camera { tripod: Height, reach: Height } where tripod <= reach
