// Sets a trailer's limits, or removes it.
import ../rules/entry
import ../rules/figures
import ../rules/steel { Across, Layers, Trailer }
import ../state/desk
import ../state/screen
import ./form_dialog { FormDialog }
import ./form_field { field }

// `trailer` is as it was when the form opened, and stands in if another tab removes it.
pub view TrailerForm(number: Int, trailer: Trailer) {
  live saved = desk.job.trailers.get(number) else trailer
  live weight = field(figures.plain(@saved.max_weight))
  live length = field(figures.plain(@saved.max_length))
  live across = field<Across>(@saved.across)
  live layers = field<Layers>(@saved.max_layers)
  var problem: Text? = none

  fn save() {
    save_trailer(number, Trailer {
      max_weight: entry.weight(@weight.value, "The weight limit"),
      max_length: entry.length(@length.value, "The length limit"),
      across: @across.value,
      max_layers: @layers.value,
    })
  }

  <FormDialog
    title="Trailer {number}"
    problem={@problem}
    on.save={@problem = entry.problem_in(() => save())}
  >
    <div class="fields">
      <label>
        "Weight limit in kg"
        <input inputmode="decimal" value={@weight.value} on.input={@weight.set(value)}/>
      </label>
      <label>
        "Length limit in m"
        <input inputmode="decimal" value={@length.value} on.input={@length.set(value)}/>
      </label>
    </div>
    <label>
      "Pieces side by side in a layer"
      <select value={@across.value} on.change={@across.set(value)}>
        for count in 1..=8 { <option value="{count}">"{count}"</option> }
      </select>
    </label>
    <label>
      "Layer limit"
      <select value={@layers.value} on.change={@layers.set(value)}>
        for count in 1..=12 { <option value="{count}">"{count}"</option> }
      </select>
    </label>
    view extra() {
      <button type="button" class="ghost danger" on.click={remove_trailer(number)}>
        "Remove trailer"
      </button>
    }
  </FormDialog>
}

fn save_trailer(number: Int, trailer: Trailer) {
  desk.change(job => job.change_trailer(number, trailer))
  screen.close_form()
}

fn remove_trailer(number: Int) {
  desk.change(job => job.remove_trailer(number))
  screen.close_form()
}
