// How a catalog is written, for the dialog that edits it.
import fields
import extra/data_table
import ../rules/catalog_text/catalog_lines { LineKind }
import ../rules/looks/look { Look }
import ../rules/looks/property { Property }

data Row { name: Text, takes: Text, default: Text }
Row is fields.Fields

const rows: List<Row> = Property.all.map(property => Row {
  name: property.name,
  takes: property.limits(),
  default: Look {}.get(property).short(),
})

pub view Reference() {
  live columns = [
    data_table.column("name", "Property", sortable: false),
    data_table.column("takes", "Takes", sortable: false, cell_class: "wrap"),
    data_table.column("default", "Default", sortable: false),
  ]
  live table = data_table.table(rows, row => row.name, @columns)

  <details class="reference">
    <summary>"How to write it, and the {rows.size} properties"</summary>
    <div class="columns">
      <div class="stack">
        <pre>{LineKind.all.map(kind => kind.form).join("\n")}</pre>
        <p>
          "A component belongs to the family above it, and the other lines to the component above "
          "them in that family. Later styles win. A line that starts with // is a comment."
        </p>
        <p>
          "A setting is a color, a whole number, a keyword, $NAME for a shared value, or shade for "
          "the fill's usual hover shade. Names and values have ASCII letters, digits, - and _."
        </p>
        <p>
          "A parent comes earlier, and passes on its options, bans, shared values and styles. A "
          "base is never offered. A uses line names every option, with a count up to 50,000."
        </p>
      </div>
      <data_table.Table table={@table} label="Properties" class="properties" cards={false}/>
    </div>
  </details>
}
