// Corrects a piece, or changes its turn or its place without dragging.
import ../rules/entry
import ../rules/figures
import ../rules/job { Refusal }
import ../rules/slots { Slot }
import ../rules/steel { Piece }
import ../state/desk
import ../state/screen
import ./form_dialog { FormDialog }

// `piece` and `lift` are as they were when the form opened.
pub view PieceForm(piece: Piece, lift: Int) {
  var mark = piece.mark
  var weight = figures.plain(piece.weight)
  var length = figures.plain(piece.length)
  var turn = "{lift}"
  var place = slots.holding(piece).label()
  var problem: Text? = none
  live choices = slots.all(desk.trailer_loads)

  // A turn or a place that wasn't touched is left alone, in case another tab has changed it.
  fn save() {
    typed = entry.piece(@mark, @weight, @length)
    var new_index: Size? = none, new_slot: Slot? = none
    if @turn != "{lift}" { new_index = entry.turn(@turn, desk.job.pieces.size) }
    if @place != slots.holding(piece).label() {
      new_slot =
        @choices.first_where(slot => slot.label() == @place) else fail Refusal.no_such_place
    }

    save_piece(piece.mark, typed, new_index, new_slot)
  }

  <FormDialog
    title="Edit {piece.mark}"
    problem={@problem}
    on.save={@problem = entry.problem_in(() => save())}
  >
    <div class="fields">
      <label>"Mark" <input id="mark" autocomplete="off" value={edit @mark}/></label>
      <label>"Lift number" <input id="turn" inputmode="numeric" value={edit @turn}/></label>
      <label>"Weight in kg" <input id="weight" inputmode="decimal" value={edit @weight}/></label>
      <label>"Length in m" <input id="length" inputmode="decimal" value={edit @length}/></label>
    </div>
    <label>
      "Place"
      <select value={edit @place}>
        for choice in @choices key choice {
          <option value={choice.label()}>{choice.label()}</option>
        }
      </select>
    </label>
    view extra() {
      <button
        type="button"
        class="ghost danger"
        on.click={@problem = entry.problem_in(() => remove_piece(piece.mark))}
      >
        "Remove piece"
      </button>
    }
  </FormDialog>
}

fn save_piece(mark: Str, typed: Piece, new_index: Size?, new_slot: Slot?) {
  desk.change(job => {
    index = job.index_of(mark)
    job.change_piece(index, typed.mark, typed.weight, typed.length)
    if new_slot is some(slot) { slot.put(edit job, index) }
    if new_index is some(to) { job.reorder(index, to) }
  })

  screen.close_form()
}

fn remove_piece(mark: Str) {
  desk.change(job => job.remove_piece(job.index_of(mark)))
  screen.close_form()
}
