// A dialog that traces a jar's drops back to the rolls that brought them.
import fields
import extra/data_table
import widgets/dialog
import ../rules/flowers { Flower }
import ../rules/honey { Grade, Jar, jar_size }
import ../rules/rolls { Roll }
import ./jar { JarPicture, Recipe }
import ./swatch { FlowerName }

// Even a jar with a roll for every drop fits on one page.
const whole_jar = data_table.Query { page_size: jar_size }

pub data Source { roll: Int, week: Int, flower: Flower, face: Int, lost: Int, drops: Text }
pub Source is fields.Fields

fn sources(jar: Jar, rolls: [Roll]) -> List<Source> {
  jar.drops_by_roll().map((at, count) => {
    roll = rolls[at]
    Source {
      roll: at + 1,
      week: roll.week + 1,
      flower: roll.flower,
      face: roll.face,
      lost: roll.face - roll.nectar(),
      // A load may be split between one jar and the next.
      drops: if count == roll.nectar() { "{count}" } else { "{count} of {roll.nectar()}" },
    }
  })
}

pub view JarStory(jar: Jar, rolls: List<Roll>, on.close) {
  live columns = [
    data_table.column("week", "Week", sortable: false),
    data_table.column("flower", "Patch", sortable: false),
    data_table.column("face", "Rolled", sortable: false, numeric: true),
    data_table.column("lost", "Crowding", sortable: false, numeric: true),
    data_table.column("drops", "Drops", sortable: false, numeric: true),
  ]
  live ledger =
    data_table.table(sources(jar, rolls), source => "{source.roll}", @columns, query: whole_jar)

  <dialog.Dialog class="story" aria-label={jar.name()} on.close={on.close()}>
    <div class="summary">
      <JarPicture class="glass" jar={jar}/>
      <div>
        <h2 tabindex="-1" autofocus>{jar.name()}</h2>
        <p>
          "{jar.drops.size.with_noun("drop", "drops")} at {jar.grade().coins_a_drop} coins: "
          <b>"{jar.price()} coins"</b>
        </p>
        if jar.is_plain() {
          <p>"It takes {Grade.varietal.least_drops} drops from one flower to pay extra."</p>
        }
        <Recipe jar={jar}/>
      </div>
    </div>
    <data_table.Table table={@ledger} label="The rolls in this jar" cards={false} class="ledger">
      view cell(source, field) {
        match field {
          "flower" => <FlowerName flower={source.flower}/>
          "lost" => if source.lost > 0 { "−{source.lost}" }
          else => "{@ledger.cell_text(source, field)}"
        }
      }
    </data_table.Table>
    <footer><button on.click={on.close()}>"Put it back"</button></footer>
  </dialog.Dialog>
}
