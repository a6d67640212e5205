// The figures that are laid over the island. They're worked out once for each play, not each frame.
import ./rules/survey { Lens }
import ./session

pub var chosen = Lens.plain

pub live readings = survey.readings(session.game, @chosen)
pub live vacancies = survey.vacancies(session.game)
pub live unhappy_homes = survey.unhappy_homes(session.game)

pub fn choose(lens: Lens) { @chosen = lens }
