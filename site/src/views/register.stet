// The register of banded birds, beside the family of the one that's chosen.
import fields
import extra/data_table { DataTable }
import ../rules/colony { Band, Colony }
import ../rules/family
import ../rules/names { band_text, name_of }
import ../scene/sprites
import ../screen
import ../session
import ./parts { Blank }
import ./pedigree { Family }

data Entry {
  number: Band,
  band: Text,
  name: Text,
  sex: Text,
  origin: Text,
  fledged: Text,
  status: Text,
  chicks: Int,
}

pub Entry is fields.Fields

fn entries(colony: Colony) -> List<Entry> {
  chicks = family.chicks_by_parent(colony)
  colony.birds.map(bird => Entry {
    number: bird.band,
    band: band_text(bird.band),
    name: name_of(bird.band),
    sex: if bird.sex == :female { "Female" } else { "Male" },
    origin: if bird.parents is none { "Relocated" } else { "Island" },
    fledged: "{bird.fledged}",
    status: family.whereabouts(bird),
    chicks: chicks.get(bird.band)?.size else 0,
  })
}

pub view Register() {
  // The chosen band may be from an island that another tab has since replaced.
  live chosen = session.game.colony.bird(screen.band else 1) else session.game.colony.bird(1)

  if @chosen is some(bird) {
    <div class="spread">
      <Entries chosen={bird.band}/>
      <Family colony={session.game.colony} bird={bird}/>
    </div>
  } else {
    <Blank drawing={sprites.puffling} title="No bands yet">
      "Each chick gets a numbered band as it leaves for the sea, and a line here for good."
    </Blank>
  }
}

view Entries(chosen: Band) {
  live columns = [
    data_table.column("band", "Band"),
    data_table.column("name", "Name"),
    data_table.column("sex", "Sex", filter: true),
    data_table.column("origin", "Origin", filter: true),
    data_table.column("fledged", "Fledged"),
    data_table.column("status", "Status", filter: true),
    data_table.column("chicks", "Chicks", numeric: true),
  ]
  live rows = entries(session.game.colony)
  live table = data_table.table(@rows, entry => entry.band, @columns)

  <section class="sheet">
    <DataTable table={@table} label="Banded birds" cards={false}>
      view cell(entry, field) {
        match field {
          "name" => <button
            class="link"
            aria-current={chosen == entry.number}
            on.click={screen.look_up(entry.number)}
          >
            {entry.name}
          </button>
          else => "{@table.cell_text(entry, field)}"
        }
      }
    </DataTable>
  </section>
}
