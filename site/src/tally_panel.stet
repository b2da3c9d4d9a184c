// The parts tally, which counts what's in the picture at this moment.
import fields
import extra/data_table
import ./chain
import ./parts { Miniature }
import ./studio
import ./tally { Part, meters_of_pole, tally }
import ./works

data Row { part: Part, pictured: Int, planned: Int }
Row is fields.Fields

live in_hand = works.crew.gangs.flat_map(gang => chain.loads(gang).map(load => load.piece))
live pictured = works.standing.pieces + @in_hand
live pictured_lines = tally(@pictured)
live planned_lines = tally(works.plan.scaffold.pieces)

live rows = List.filled_by(Part.all.size, i => Row {
  part: @pictured_lines[i].part,
  pictured: @pictured_lines[i].count,
  planned: @planned_lines[i].count,
})

pub view TallyPanel() {
  live columns = [
    data_table.column("part", "Part", sortable: false),
    data_table.column("pictured", "On site", sortable: false, numeric: true),
    data_table.column("planned", "Planned", sortable: false, numeric: true),
  ]
  live table = data_table.table(@rows, row => row.part.name, @columns)

  <section class="tally">
    <h2>"Parts tally"</h2>
    <data_table.Table table={@table} label="Parts tally" cards={false}>
      view row(index, row) {
        <data_table.TableRow
          table={@table}
          index={index}
          row={row}
          tabindex="0"
          on.pointerenter={studio.pick_out(row.record.part)}
          on.pointerleave={studio.pick_out(none)}
          on.focus={studio.pick_out(row.record.part)}
          on.blur={studio.pick_out(none)}
        >
          view cell(line, field) {
            if field == "part" {
              <span class="part">
                <svg viewBox="-18 -8 36 16" aria-hidden="true"><Miniature part={line.part}/></svg>
                {line.part.label}
              </span>
            } else {
              "{@table.cell_text(line, field)}"
            }
          }
        </data_table.TableRow>
      }
    </data_table.Table>
    <dl>
      <div><dt>"Fixed"</dt><dd>{works.standing.pieces.size.with_commas()}</dd></div>
      <div><dt>"In hand"</dt><dd>{@in_hand.size.with_commas()}</dd></div>
      <div>
        <dt>"Poles fixed"</dt><dd>"{meters_of_pole(works.standing.pieces).with_commas()} m"</dd>
      </div>
    </dl>
  </section>
}
