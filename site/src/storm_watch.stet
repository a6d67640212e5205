// The storm that's announced, and what it threatens. They're worked out once for each play, not
// each frame.
import ./rules/island { spots }
import ./session

pub live warning = session.game.warning()
pub live threat = session.game.announced_threat()
pub live exposed = spots.filter(spot => @threat.exposes(spot))
