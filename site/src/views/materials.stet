// What to order, where the boxes hang, and which stock length each piece comes out of.
import fields
import extra/data_table { column }
import ../rules/length { feet_text, from_inches, inches_text }
import ../rules/nesting { StockLength }
import ../rules/takeoff { Supplies, take_off }
import ../state/job
import ./paper { Paper }
import ./stick { percent }

data OrderRow { size: Text, lengths: Int, couplings: Int, connectors: Int }
OrderRow is fields.Fields

data BoxRow { name: Text, size: Text, from_left: Text, from_top: Text }
BoxRow is fields.Fields

pub view Materials() {
  live supplies = take_off(job.plan, job.runs)

  <Paper title="Materials">
    for i, laid in job.runs key i {
      if not laid.has_marks() {
        <p class="alert danger">
          "Run {laid.name} can't be bent yet, so its pipe isn't counted here."
        </p>
      } else if laid.flag_count() > 0 {
        <p class="alert warning">"Run {laid.name} is flagged, so these amounts may change."</p>
      }
    }
    <div class="tables">
      <section><h3>"To order"</h3><Order supplies={@supplies}/></section>
      <section><h3>"Boxes, to their centers"</h3><Boxes/></section>
    </div>
    for needed in @supplies key needed.size {
      if not needed.lengths.is_empty() { <CutList needed={needed}/> }
    }
  </Paper>
}

view Order(supplies: List<Supplies>) {
  live rows = supplies.map(it => OrderRow {
    size: it.size.label,
    lengths: it.lengths.size,
    couplings: it.couplings,
    connectors: it.connectors,
  })

  live columns = [
    column("size", "EMT", sortable: false),
    column("lengths", "{feet_text(job.plan.crew.stock)} lengths", sortable: false),
    column("couplings", "Couplings", sortable: false),
    column("connectors", "Connectors", sortable: false),
  ]
  live table = data_table.table(@rows, row => row.size, @columns, is_paged: false)

  <data_table.Table table={@table} label="To order" class="order"/>
}

fn box_rows() -> List<BoxRow> {
  (route, side) = (job.plan.route, inches_text(from_inches(job.plan.box_size())))
  var rows = List<BoxRow>()
  for index, node in route.nodes {
    if node.kind != :box { continue }
    (from_left, from_top) = (feet_text(from_inches(node.at.x)), feet_text(from_inches(node.at.y)))
    rows.push(BoxRow { name: route.box_name(index), size: "{side} × {side}", from_left, from_top })
  }

  rows
}

view Boxes() {
  live columns = [
    column("name", "Box", sortable: false),
    column("size", "Size", sortable: false),
    column("from_left", "From left", sortable: false, numeric: true),
    column("from_top", "From top", sortable: false, numeric: true),
  ]
  live table = data_table.table(box_rows(), row => row.name, @columns, is_paged: false)

  <data_table.Table table={@table} label="Boxes" class="boxes"/>
}

view CutList(needed: Supplies) {
  <section>
    <h3>"Cutting the {needed.size.label} EMT"</h3>
    <ol>
      for i, length in needed.lengths key i { <li><Nested length={length}/></li> }
    </ol>
  </section>
}

view Nested(length: StockLength) {
  live stock = job.plan.crew.stock

  <div class="stock" aria-hidden="true">
    for cut in length.cuts key cut.name {
      <span style.width="{percent(cut.length, @stock)}%"></span>
    }
  </div>
  <p>
    for cut in length.cuts key cut.name {
      <span><b>{cut.name}</b>" {inches_text(cut.length)} "</span>
    }
  </p>
}
