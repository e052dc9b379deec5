// The list of pieces, with a form for adding to it.
import fields
import icons { Icon }
import extra/data_table
import ../rules/entry
import ../rules/figures
import ../rules/steel { Kg, Meters }
import ../state/desk
import ../state/screen
import ./chip { FlagKey, FlagLabel }

data Row { lift: Int, mark: Text, weight: Kg, length: Meters, trailer: Int?, layer: Int? }
Row is fields.Fields

fn all_rows() -> List<Row> {
  List.filled_by(desk.job.pieces.size, index => {
    piece = desk.job.pieces[index]
    Row {
      lift: index + 1,
      mark: piece.mark,
      weight: piece.weight,
      length: piece.length,
      trailer: piece.place?.trailer,
      layer: piece.place?.layer,
    }
  })
}

pub view PieceList() {
  live rows = all_rows()
  live columns = [
    data_table.column("mark", "Mark"),
    data_table.column("lift", "Lift"),
    data_table.column("weight", "Weight"),
    data_table.column("length", "Length"),
    data_table.column("trailer", "Trailer"),
    data_table.column("layer", "Layer"),
    data_table.column("flags", "Flags", width: 240, has_data: false),
    data_table.actions_column("Edit"),
  ]
  live table =
    data_table.table(@rows, row => row.mark, @columns, default_sort: "lift", is_paged: false)

  <div class="piece-list">
    <NewPiece/>
    <section class="panel">
      <header>
        <h2>
          "{@rows.size.with_noun("piece", "pieces")}, {figures.kg(@rows.sum(row => row.weight))}"
        </h2>
        <data_table.Search table={@table}/>
      </header>
      <data_table.Table
        table={@table}
        label="Pieces"
        empty="There are no pieces yet. Add them in the order that they're erected."
        style.max-height="max(20rem, 100dvh - 21rem)"
      >
        view cell(row, field) {
          match field {
            "mark" => <strong>{row.mark}</strong>
            "weight" => "{figures.kg(row.weight)}"
            "length" => "{figures.meters(row.length)}"
            "trailer" if row.trailer is none => <span class="badge warning">"Unloaded"</span>
            "flags" => <span class="flags">
              for flag in desk.piece_flags.get(row.lift - 1) else [] { <FlagLabel flag={flag}/> }
            </span>
            "actions" => <button
              class="ghost icon small"
              aria-label="Edit {row.mark}"
              on.click={screen.edit_piece(row.mark)}
            >
              <Icon name={icons.pencil}/>
            </button>
            else => "{@table.cell_text(row, field)}"
          }
        }
      </data_table.Table>
    </section>
  </div>
  <FlagKey/>
}

view NewPiece() {
  var mark = "", weight = "", length = ""
  var problem: Text? = none

  // The weight and the length stay in the form, since the next piece is often the same.
  fn add() {
    piece = entry.piece(@mark, @weight, @length)
    desk.change(job => job.add_piece(piece.mark, piece.weight, piece.length))
    @mark = ""
    Window.focus("new-mark")
  }

  <section class="panel">
    <header>
      <h2>"Add a piece"</h2>
      <button class="small" on.click={screen.open_form(:paste)}>
        <Icon name={icons.clipboard_paste}/>"Paste a list"
      </button>
    </header>
    <form on.submit={@problem = entry.problem_in(() => add())}>
      <label>
        "Piece mark" <input id="new-mark" autocomplete="off" placeholder="B-12" value={edit @mark}/>
      </label>
      <label>"Weight in kg" <input inputmode="decimal" value={edit @weight}/></label>
      <label>"Length in m" <input inputmode="decimal" value={edit @length}/></label>
      if @problem is some(message) { <p class="alert danger" role="alert">{message}</p> }
      <button class="primary">
        <Icon name={icons.plus}/>"Add as lift {desk.job.pieces.size + 1}"
      </button>
    </form>
  </section>
}
