// Adds many pieces at once.
import ../rules/entry
import ../rules/pasting
import ../state/desk
import ../state/screen
import ./form_dialog { FormDialog }

pub view PasteForm() {
  var pasted = ""
  var problem: Text? = none

  <FormDialog
    title="Paste a list"
    save_label="Add pieces"
    problem={@problem}
    on.save={@problem = entry.problem_in(() => add_pieces(@pasted))}
  >
    <label>
      "Mark, weight in kg and length in m"
      <textarea
        spellcheck="false"
        placeholder="C-1, 1840, 11.5\nC-2, 2200, 12"
        value={edit @pasted}
      ></textarea>
      <small>
        "Copy three columns from a spreadsheet, with a line for each piece, in lifting order."
      </small>
    </label>
  </FormDialog>
}

fn add_pieces(text: Str) {
  desk.change(job => pasting.add_pieces(edit job, text))
  screen.close_form()
}
