// Corrects a piece, or changes its turn or its place without dragging.
import ../rules/entry
import ../rules/figures
import ../rules/job { Refusal }
import ../rules/slots { Slot }
import ../rules/steel { Piece }
import ../state/desk
import ../state/screen
import ./form_dialog { FormDialog }
import ./form_field { field }

// `piece` and `lift` are as they were when the form opened, and stand in if another tab removes it.
pub view PieceForm(piece: Piece, lift: Int) {
  live index = desk.job.find(piece.mark)
  live saved = if @index is some(index) { desk.job.pieces[index] } else { piece }
  live saved_turn = "{if @index is some(index) { index + 1 } else { lift }}"
  live saved_place = slots.holding(@saved).label()
  var mark = piece.mark
  live weight = field(figures.plain(@saved.weight))
  live length = field(figures.plain(@saved.length))
  live turn = field(@saved_turn)
  live place = field(@saved_place)
  var problem: Text? = none
  live choices = slots.all(desk.trailer_loads)
  live chosen = @choices.first_where(slot => slot.label() == @place.value)

  fn save() {
    typed = entry.piece(@mark, @weight.value, @length.value)
    var new_index: Size? = none, new_slot: Slot? = none
    if @turn.value != @saved_turn { new_index = entry.turn(@turn.value, desk.job.pieces.size) }
    if @place.value != @saved_place { new_slot = @chosen else fail Refusal.no_such_place }

    save_piece(piece.mark, typed, new_index, new_slot)
  }

  <FormDialog
    title="Edit {piece.mark}"
    problem={@problem}
    on.save={@problem = entry.problem_in(() => save())}
  >
    <div class="fields">
      <label>"Mark" <input id="mark" autocomplete="off" value={edit @mark}/></label>
      <label>
        "Lift number"
        <input id="turn" inputmode="numeric" value={@turn.value} on.input={@turn.set(value)}/>
      </label>
      <label>
        "Weight in kg"
        <input id="weight" inputmode="decimal" value={@weight.value} on.input={@weight.set(value)}/>
      </label>
      <label>
        "Length in m"
        <input id="length" inputmode="decimal" value={@length.value} on.input={@length.set(value)}/>
      </label>
    </div>
    <label>
      "Place"
      <select value={@place.value} on.change={@place.set(value)}>
        if @chosen is none {
          <option value={@place.value} disabled>"{@place.value} (no longer there)"</option>
        }
        for choice in @choices key choice {
          <option value={choice.label()}>{choice.label()}</option>
        }
      </select>
    </label>
    view extra() {
      <button
        type="button"
        class="ghost danger"
        on.click={@problem = entry.problem_in(() => remove_piece(piece.mark))}
      >
        "Remove piece"
      </button>
    }
  </FormDialog>
}

fn save_piece(mark: Str, typed: Piece, new_index: Size?, new_slot: Slot?) {
  desk.change(job => {
    index = job.index_of(mark)
    job.change_piece(index, typed.mark, typed.weight, typed.length)
    if new_slot is some(slot) { slot.put(edit job, index) }
    if new_index is some(to) { job.reorder(index, to) }
  })

  screen.close_form()
}

fn remove_piece(mark: Str) {
  desk.change(job => job.remove_piece(job.index_of(mark)))
  screen.close_form()
}
