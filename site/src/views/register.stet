// Everyone in the town, and where they are now.
import fields
import extra/data_table
import ../rules/town { Town }
import ../words/wording
import ./face { Portrait }
import ./member { Cherished }

data Entry { id: Int, name: Text, club: Text, cherishes: Text, lost: Int, tolerance: Int }
Entry is fields.Fields

fn entries(town: Town) -> List<Entry> {
  town.clubs.flat_map(club => club.members.map(person => Entry {
    id: person.id,
    name: person.name,
    club: club.label(),
    cherishes: person.attachments.map(it => wording.keepsake(person.tradition(it))).join(", "),
    lost: person.loss(club.traditions),
    tolerance: person.tolerance,
  }))
}

pub view Register(town: Town) {
  live columns = [
    data_table.column("name", "Name", width: 190),
    data_table.column("club", "Club", width: 150),
    data_table.column("cherishes", "Cherishes", sortable: false),
    data_table.column("lost", "Lost", width: 80, numeric: true),
    data_table.column("tolerance", "Can bear", width: 110, numeric: true),
  ]
  live census = town.census()
  live table = data_table.table(entries(town), entry => "{entry.id}", @columns, is_paged: false)

  <div class="register">
    <data_table.Search table={@table} label="Search the register"/>
    <data_table.Table table={@table} label="The register of members" class="in-pane">
      view cell(entry, field) {
        person = @census[entry.id]
        kept = town.club_of(person).traditions
        match field {
          "name" => <span class="who">
            <Portrait person={person} mood={person.mood(kept)}/>{entry.name}
          </span>
          "cherishes" => <Cherished person={person} kept={kept}/>
          else => "{@table.cell_text(entry, field)}"
        }
      }
    </data_table.Table>
  </div>
}
