// The figures that say how good the loading plan is.
import ../rules/figures
import ../state/desk

pub view Scoreboard() {
  live totals = desk.totals
  live room = desk.job.site.ground
  live long_on_short = desk.present_score.long_on_short
  live over_limits = desk.present_score.over_limits
  live lifts = @totals.erected + @totals.extra_lifts

  <dl class="scoreboard" aria-label="How the plan unloads">
    <Figure name="Buried pieces" value="{@totals.buried}" is_bad={@totals.buried > 0}>
      "covered when they're due"
    </Figure>
    <Figure name="Extra lifts" value="{@totals.extra_lifts}" is_bad={@totals.extra_lifts > 0}>
      "{@lifts.with_noun("lift", "lifts")} for {@totals.erected.with_noun("piece", "pieces")}"
    </Figure>
    <Figure
      name="Ground space"
      value={figures.meters(@totals.peak_ground)}
      is_bad={@totals.peak_ground > @room}
    >
      if @totals.peak_ground > @room {
        "over the {figures.meters(@room)} on site"
      } else {
        "of {figures.meters(@room)} on site"
      }
    </Figure>
    <Figure name="Long on short" value="{@long_on_short}" is_bad={@long_on_short > 0}>
      "beams that overhang"
    </Figure>
    <Figure name="Unloaded" value="{desk.unloaded.size}" is_bad={not desk.unloaded.is_empty()}>
      "not on any trailer"
    </Figure>
    <Figure name="Over limits" value="{@over_limits}" is_bad={@over_limits > 0}>
      "too heavy, long, high or crowded"
    </Figure>
  </dl>
}

view Figure(name: Str, value: Str, is_bad: Bool, children: view()) {
  <div class.bad={is_bad}>
    <dt>{name}</dt>
    <dd class="figure">{value}</dd>
    <dd class="note">children()</dd>
  </div>
}
