// Sets the job's name, and how much room its site has.
import ../rules/entry
import ../rules/figures
import ../rules/steel { Bays, Site }
import ../state/desk
import ../state/screen
import ./form_dialog { FormDialog }
import ./form_field { field }

pub view SiteForm() {
  live name = field(desk.job.name)
  live bays = field<Bays>(desk.job.site.bays)
  live ground = field(figures.plain(desk.job.site.ground))
  live overhang = field(figures.plain(desk.job.site.overhang))
  var problem: Text? = none

  fn save() {
    site = Site {
      bays: @bays.value,
      ground: entry.room(@ground.value, "The ground space"),
      overhang: entry.room(@overhang.value, "The overhang"),
    }

    title = entry.job_name(@name.value)
    desk.change(job => (job.name, job.site) = (title, site))
    screen.close_form()
  }

  <FormDialog
    title="Job and site"
    problem={@problem}
    on.save={@problem = entry.problem_in(() => save())}
  >
    <label>
      "Job name"
      <input maxlength={entry.longest_name} value={@name.value} on.input={@name.set(value)}/>
    </label>
    <label>
      "Trailers that fit under the crane"
      <select id="bays" value={@bays.value} on.change={@bays.set(value)}>
        for count in 1..=4 { <option value="{count}">"{count}"</option> }
      </select>
      <small>
        "If one more is needed, the trailer with the fewest pieces left is emptied onto the ground."
      </small>
    </label>
    <label>
      "Ground space in m"
      <input id="ground" inputmode="decimal" value={@ground.value} on.input={@ground.set(value)}/>
      <small>"How much steel can lie on the ground at once, as the sum of its lengths."</small>
    </label>
    <label>
      "Overhang allowed in m"
      <input
        id="overhang"
        inputmode="decimal"
        value={@overhang.value}
        on.input={@overhang.set(value)}
      />
      <small>"How much longer a beam may be than the longest one in the layer under it."</small>
    </label>
  </FormDialog>
}
