import ./helpers { at }
import ./warden

test "an egg's odds are those of the year that's forecast" {
  // G8 is among boulders and out of earshot, so gulls take 8% in a year that isn't theirs.
  (years, outlook, odds) = each((9, season.Outlook.gulls, 77), (12, season.Outlook.lean, 55))
  state = warden.played(1, years)
  expect state.outlook() == outlook
  expect verdict(state, at("G8")) == "Their egg's chance of fledging is {odds}%."
}
