// Which part of the page is showing, and which bird the register is open at.
import ./rules/colony { Band }

pub table Screen | label: Str {
  island         | "Island"
  register       | "Register"
  logbook        | "Logbook"
  guide          | "Guide"
}

pub var current = Screen.island
pub var band: Band? = none

pub fn show(screen: Screen) { @current = screen }

pub fn reset() { (@current, @band) = (Screen.island, none) }

pub fn look_up(bird: Band) {
  @band = bird
  @current = :register

  // On a phone the family is above the register, and this scrolls up to it.
  Window.focus("family")
}
