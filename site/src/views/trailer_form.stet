// Sets a trailer's limits, or removes it.
import ../rules/entry
import ../rules/figures
import ../rules/steel { Across, Trailer }
import ../state/desk
import ../state/screen
import ./form_dialog { FormDialog }

pub view TrailerForm(number: Int, trailer: Trailer) {
  var weight = figures.plain(trailer.max_weight)
  var length = figures.plain(trailer.max_length)
  var across: Across = trailer.across
  var problem: Text? = none

  fn save() {
    save_trailer(number, Trailer {
      max_weight: entry.weight(@weight, "The weight limit"),
      max_length: entry.length(@length, "The length limit"),
      across: @across,
    })
  }

  <FormDialog
    title="Trailer {number}"
    problem={@problem}
    on.save={@problem = entry.problem_in(() => save())}
  >
    <div class="fields">
      <label>"Weight limit in kg" <input inputmode="decimal" value={edit @weight}/></label>
      <label>"Length limit in m" <input inputmode="decimal" value={edit @length}/></label>
    </div>
    <label>
      "Pieces side by side in a layer"
      <select value={edit @across}>
        for count in 1..=8 { <option value="{count}">"{count}"</option> }
      </select>
    </label>
    view extra() {
      <button type="button" class="ghost danger" on.click={remove_trailer(number)}>
        "Remove trailer"
      </button>
    }
  </FormDialog>
}

fn save_trailer(number: Int, trailer: Trailer) {
  desk.change(job => job.change_trailer(number, trailer))
  screen.close_form()
}

fn remove_trailer(number: Int) {
  desk.change(job => job.remove_trailer(number))
  screen.close_form()
}
