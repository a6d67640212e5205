// Every bird has a name as well as a band, since nobody grows fond of a number.
import ./colony { Band }

const names: List<Text> = """
  Pip Skerry Mabel Tuck Bramble Fathom Nell Oskar Thrift Barnacle Juniper Finn Dulse Moss Hattie
  Bosun Clover Rollo Sprat Isla Cobble Winnie Kelp Otto Sorrel Biscuit Tilly Magnus Pebble Dory
  Ansel Mizzen Greta Whelk Fern Jib Elsie Squall Olive Tarn Limpet Freya Button Ivor Samphire Midge
  Cork Agnes Ripple Hugo Campion Scupper Lottie Bracken Nils Cockle Edie Galley Rowan Minnow Alder
  Tansy Brine Queenie Drift Sunny Keel Marnie Flint Periwinkle Gus Heather Tiller Una Shingle Bertie
  Misty Lars Yarrow Davit Capelin Vesta Noggin Effie Spinnaker Wren Toggle Sigrid Haddock Posy
  """.words()
  .list()
  .map(name => Text(name))

// When the names run out they go round again, as in "Pip 2nd".
pub fn name_of(band: Band) -> Text {
  (round, name) = ((band - 1) / names.size + 1, names[(band - 1) % names.size])
  if round == 1 {
    name
  } else {
    "{name} {round}{ordinal_suffix(round % 100 / 10, round % 10)}"
  }
}

table ordinal_suffix(tens: Int, units: Int) -> Str {
  1 | _ => "th"
  _ | 1 => "st"
  _ | 2 => "nd"
  _ | 3 => "rd"
  _ | _ => "th"
}

pub fn band_text(band: Band) -> Text { "#{band.zero_pad(3)}" }

test "no two birds have the same name" {
  expect Set.of(List.filled_by(1200, i => name_of(i + 1))).size == 1200
  expect [0, 1, 2, 11].map(round => name_of(round * names.size + 1))
    == ["Pip", "Pip 2nd", "Pip 3rd", "Pip 12th"]
}
