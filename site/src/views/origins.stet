// Where each of a variant's properties comes from.
import fields
import extra/data_table
import ../rules/components/cascade { Source, Trace }
import ../rules/components/variant { Variant }
import ../rules/looks/property { Property }
import ../rules/words { shortened }
import ./values { ValueText }

data Line { property: Property }
Line is fields.Fields

const lines: List<Line> = Property.all.map(property => Line { property })

pub view Origins(variant: Variant) {
  live columns = [
    data_table.column("property", "Property", sortable: false),
    data_table.column("value", "Value", has_data: false),
    data_table.column("rule", "Set by", cell_class: "wrap", has_data: false),
    data_table.column("shared", "Through", cell_class: "wrap", has_data: false),
  ]
  live table = data_table.table(lines, line => line.property.name, @columns)

  <data_table.Table table={@table} label="Origins" class="origins">
    view cell(line, field) {
      trace = variant.trace(line.property)
      match field {
        "property" => "{line.property.label}"
        "value" => <ValueText property={line.property} value={trace.value}/>
        "rule" => <Rules trace={trace}/>
        else => <span class="through">{route(trace)}</span>
      }
    }
  </data_table.Table>
}

// The rule that won comes first, and those that it beat are struck out below it.
view Rules(trace: Trace) {
  if trace.sources.is_empty() { <span class="muted">"The default"</span> }
  for place, source in trace.sources.reversed() key place {
    if place == 0 {
      <div class="winner">{described(source)}</div>
    } else {
      <div class="beaten muted">
        <span class="sr-only">"instead of "</span><del>{described(source)}</del>
      </div>
    }
  }
}

fn described(source: Source) -> Text {
  shortened(source.owner) + source.when.map(choice => " {choice.option}={choice.value}").join("")
}

fn route(trace: Trace) -> Text {
  if trace.is_shade {
    "a shade of the fill"
  } else {
    trace.through.map(name => "${name.text}").join(" → ")
  }
}
