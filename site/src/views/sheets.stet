// The loading sheets, which print one to a page.
import fields
import icons { Icon }
import extra/data_table
import ../rules/figures
import ../rules/job { max_pieces }
import ../rules/loads { Load }
import ../rules/steel { Kg, Meters }
import ../rules/steps
import ../state/desk
import ./fault_list { FaultList }
import ./side_view { SideView }

pub view Sheets() {
  var choice: Int? = none
  live loaded = desk.trailer_loads.filter(load => not load.layers.is_empty())

  // The trailer that was chosen may have been emptied since.
  live chosen = if @loaded.any(load => load.number == @choice) { @choice } else { none }

  if @loaded.is_empty() {
    <p class="empty">"There are no sheets yet. Each trailer gets one once it has a piece on it."</p>
    return
  }

  <div class="toolbar">
    <p class="muted">
      "Give these to the shop. Each lists a trailer's pieces from the deck up, in the order to load them."
    </p>
    <select aria-label="Sheets to print" value={@chosen} on.change={@choice = value}>
      <option value="">"All trailers"</option>
      for load in @loaded {
        <option value="{load.number}">"Trailer {load.number}"</option>
      }
    </select>
    <button class="primary" on.click={Window.print()}><Icon name={icons.printer}/>"Print"</button>
  </div>
  <div class="sheets">
    for load in @loaded {
      if @chosen is none or @chosen == load.number { <Sheet load={load}/> }
    }
    if @chosen is none and not desk.unloaded.is_empty() { <UnloadedSheet/> }
  </div>
}

view Sheet(load: Load) {
  live delivery =
    steps.delivery_number(load.number, desk.steps) else panic("a loaded trailer is called in")
  live deliveries = desk.steps.count(step => step is :arrive(_))
  live indexes = load.layers.flat_map(layer => layer)

  <article class="sheet light" id="sheet-{load.number}">
    <Heading title="Trailer {load.number}"/>
    <dl>
      <div>
        <dt>"Delivery"</dt>
        <dd>"{@delivery} of {@deliveries}"</dd>
      </div>
      <div><dt>"Pieces"</dt><dd>"{@indexes.size}"</dd></div>
      <div><dt>"Load"</dt><dd>{figures.kg(load.weight)}</dd></div>
      <div><dt>"Weight limit"</dt><dd>{figures.kg(load.trailer.max_weight)}</dd></div>
      <div><dt>"Length limit"</dt><dd>{figures.meters(load.trailer.max_length)}</dd></div>
      <div><dt>"Layer limit"</dt><dd>"{load.trailer.max_layers}"</dd></div>
    </dl>
    <div class="picture"><SideView load={load} shows_flags={false}/></div>
    <FaultList trailer={load.number}/>
    <Lines
      indexes={@indexes}
      label="Pieces on trailer {load.number}"
      tick_label="On trailer {load.number}"
    />
    <p class="muted">
      "Layer 1 goes on the deck. A layer's pieces lie side by side, though the picture fans them out."
    </p>
    <footer>
      <span>"Trailer {load.number} loaded by"</span><span>"Checked by"</span><span>"Date"</span>
    </footer>
  </article>
}

view UnloadedSheet() {
  <article class="sheet light" id="sheet-unloaded">
    <Heading title="Unloaded"/>
    <p>
      "Not on any trailer: {desk.unloaded.size.with_noun("piece", "pieces")}, {figures.kg(desk.unloaded_weight)}."
    </p>
    <Lines indexes={desk.unloaded} label="Unloaded pieces" tick_label="Loaded"/>
  </article>
}

view Heading(title: Str) {
  <header><h2>{title}</h2><p>"Loading sheet"<strong>{desk.job.name}</strong></p></header>
}

data Line { layer: Int?, mark: Text, lift: Int, length: Meters, weight: Kg }
Line is fields.Fields

// The order is the instruction, so no column can be sorted, and there's only one page. On paper a
// long table repeats just its head, so `tick_label` is what tells a second page's trailer.
view Lines(indexes: [Size], label: Str, tick_label: Str) {
  live lines = indexes.map(index => {
    piece = desk.job.pieces[index]
    Line {
      layer: piece.place?.layer,
      mark: piece.mark,
      lift: index + 1,
      length: piece.length,
      weight: piece.weight,
    }
  })

  live columns = [
    data_table.column(
      "layer",
      "Layer",
      sortable: false,
      hidden: @lines.all(line => line.layer is none),
    ),
    data_table.column("mark", "Mark", sortable: false),
    data_table.column("lift", "Lift", sortable: false),
    data_table.column("length", "Length", sortable: false),
    data_table.column("weight", "Weight", sortable: false),
    data_table.column("loaded", tick_label, has_data: false),
  ]
  live table = data_table.table(@lines, line => line.mark, @columns, data_table.Query {
    page_size: max_pieces,
  })

  <data_table.Table table={@table} label={label} cards={false}>
    view cell(line, field) {
      match field {
        "mark" => <strong>{line.mark}</strong>
        "length" => "{figures.meters(line.length)}"
        "weight" => "{figures.kg(line.weight)}"
        "loaded" => <span class="tick-box"></span>
        else => "{@table.cell_text(line, field)}"
      }
    }
  </data_table.Table>
}
