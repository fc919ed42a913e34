// The heights that a walk is looked at from.
import ./sight { Height }

// `given_reach` is none unless the photographer gave one, and a report shows it only then.
pub data Camera { tripod: Height, given_reach: Height? } where tripod <= (given_reach else tripod)

// The greatest height that the camera can be lifted to.
pub fn Camera.reach(self) -> Height {
  // The walk's claims call this too, so a slip here would change them along with the code.
  claim result == if @given_reach is some(height) { height } else { @tripod }

  @given_reach else @tripod
}
