// The suggested exchanges, each with what it would gain and what it would cost.
import icons { Icon }
import ../rules/exchanges { Exchange }
import ../rules/figures
import ../rules/score { Score }
import ../state/advice
import ../state/desk
import ../state/exchanging
import ../state/long_runs

pub view Suggestions() {
  <section class="panel" id="suggestions" tabindex="-1">
    <header><h2>"Suggested exchanges"</h2></header>
    if exchanging.make_all.running {
      <p class="muted" role="status">
        "Found {exchanging.made_count.with_noun("exchange", "exchanges")} so far…"
      </p>
      <button on.click={exchanging.stop()}>"Stop"</button>
    } else if advice.suggestions is some(offered) {
      if offered.is_empty() {
        <p class="muted">{why_none()}</p>
      } else {
        <ol>
          for rank, exchange in offered key rank {
            <Suggestion exchange={exchange} rank={rank}/>
          }
        </ol>
        <button disabled={long_runs.is_busy} on.click={long_runs.start_exchanging()}>
          <Icon name={icons.sparkles}/>"Make all that help"
        </button>
      }
    } else {
      <p class="muted" role="status">"Looking for exchanges…"</p>
    }
  </section>
}

fn why_none() -> Text {
  if desk.totals.erected == 0 {
    "Put some pieces on a trailer first."
  } else if desk.totals.extra_lifts == 0 and desk.found_faults.is_empty() {
    "None needed. Every loaded piece goes straight from its trailer to the stadium."
  } else {
    ground = figures.meters(desk.job.site.ground)
    "No exchange was found that helps within the trailers' limits and the site's {ground} of ground. Try moving a piece, or adding a trailer."
  }
}

// The next suggestion takes this one's place at once, so the second half of a double click is
// ignored.
view Suggestion(exchange: Exchange, rank: Size) {
  first = desk.job.pieces.get(exchange.first) else return
  second = desk.job.pieces.get(exchange.second) else return

  <li
    on.pointerenter={advice.point_at(rank)}
    on.pointerleave={advice.point_at(none)}
    on.focusin={advice.point_at(rank)}
    on.focusout={advice.point_at(none)}
  >
    <div class="pair">
      for index in [exchange.first, exchange.second] { <Half index={index}/> }
    </div>
    <button
      class="small"
      aria-label="Exchange {first.mark} and {second.mark}"
      on.click={if event.click_count < 2 { advice.make(exchange) }}
    >
      <Icon name={icons.arrow_up_down}/>"Exchange"
    </button>
    <div class="effects">
      for effect in effects(desk.present_score, exchange.after) key effect.text {
        <span class="badge" class.success={effect.is_gain} class.warning={not effect.is_gain}>
          {effect.text}
        </span>
      }
    </div>
  </li>
}

view Half(index: Size) {
  piece = desk.job.pieces.get(index) else return
  place = piece.place else return

  <p>
    <span class="lift">"{index + 1}"</span>" "
    <span>
      <strong>{piece.mark}</strong>" "<small>"Trailer {place.trailer}, layer {place.layer}"</small>
    </span>
  </p>
}

data Effect { text: Text, is_gain: Bool }

// Lists each figure that would change, for better or worse.
fn effects(now: Score, after: Score) -> List<Effect> {
  var found = List<Effect>()
  for (name, from, to) in [
    ("Over limits", now.over_limits, after.over_limits),
    ("Long on short", now.long_on_short, after.long_on_short),
    ("Extra lifts", now.extra_lifts, after.extra_lifts),
    ("Buried", now.buried, after.buried),
  ] {
    if from != to {
      found.push(Effect { text: "{name} {from} → {to}", is_gain: to < from })
    }
  }

  (was, would_be) = (now.peak_ground, after.peak_ground)
  if was != would_be {
    found.push(Effect {
      text: "Ground {figures.meters(was)} → {figures.meters(would_be)}",
      is_gain: would_be < was,
    })
  }

  found
}
