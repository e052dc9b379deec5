// The trailers, seen from behind, with pieces to drag between their layers.
import icons { Icon }
import extra/sortable
import ../rules/figures
import ../rules/loads { Load }
import ../rules/slots { Slot }
import ../state/desk
import ../state/long_runs
import ../state/planning
import ../state/screen
import ./aiming
import ./chip { Chip, ChipFacts, FlagKey }
import ./fault_list { FaultList }
import ./side_view { SideView }
import ./suggestions { Suggestions }

live all_slots = slots.all(desk.trailer_loads)
live chips = @all_slots.map(slot => slot.pieces(desk.job).map(index => facts_of(index)))

fn facts_of(index: Size) -> ChipFacts {
  ChipFacts { index, piece: desk.job.pieces[index], flags: desk.piece_flags[index] }
}

fn drop_piece(mark: Str, slot: Slot) { desk.change(job => slot.put(edit job, job.index_of(mark))) }

pub view Board() {
  live board = sortable.board(
    @chips,
    chip => chip.piece.mark,
    chip => chip.piece.mark,
    flow: :across,
    on.move: drop_piece(value.id, @all_slots[value.to.list]),
  )
  live aim = aiming.aim(@board)

  <div class="toolbar">
    <p class="muted">
      "Drag the pieces so that each is on top when the crane comes to its number. Double-click one to edit it."
    </p>
    <button on.click={desk.change(job => job.add_trailer(job.usual_trailer()))}>
      <Icon name={icons.plus}/>"Add a trailer"
    </button>
    <button
      disabled={desk.job.pieces.is_empty()}
      data-tip="Starts the loading over. Undo takes it back."
      on.click={planning.load_in_order()}
    >
      <Icon name={icons.list_ordered}/>"Load all in lifting order"
    </button>
    <PlanControls/>
  </div>
  <div class="board">
    <div class="trailers">
      for load in desk.trailer_loads { <TrailerCard load={load} board={@board} aim={@aim}/> }
      if desk.trailer_loads.is_empty() {
        <p class="empty">"There are no trailers yet. Add one, and drag pieces onto it."</p>
      }
    </div>
    <aside>
      <UnloadedPanel board={@board} aim={@aim}/>
      <Suggestions/>
    </aside>
  </div>
  <FlagKey/>
}

view PlanControls() {
  live is_ticked = planning.scope == :only_unloaded
  live what = if @is_ticked { "the unloaded pieces" } else { "everything afresh" }

  <div class="plan-controls">
    <button
      class="primary"
      disabled={desk.job.pieces.is_empty() or long_runs.is_busy}
      data-tip="Loads {@what} on few trailers, with no extra lift or long on short."
      on.click={long_runs.start_planning()}
    >
      <Icon name={icons.wand_sparkles}/>"Plan clean loads"
    </button>
    <label>
      <input
        type="checkbox"
        autocomplete="off"
        checked={@is_ticked}
        on.change={planning.set_scope(if checked { :only_unloaded } else { :whole_job })}
      />
      "Only unloaded pieces"
    </label>
  </div>
}

view TrailerCard(load: Load, board: sortable.board<ChipFacts, Text>, aim: aiming.aim) {
  live limit = load.trailer.max_weight

  <section class="panel trailer" id="trailer-{load.number}">
    <header>
      <h2>"Trailer {load.number}"</h2>
      <span class="muted">"{figures.meters(load.trailer.max_length)} deck"</span>
      <button
        class="ghost icon small"
        aria-label="Edit trailer {load.number}"
        data-tip="Limits"
        on.click={screen.open_form(:trailer(load.number, load.trailer))}
      >
        <Icon name={icons.pencil}/>
      </button>
    </header>
    if desk.job.special_orders.has(load.number) {
      <span class="badge warning">"Special order"</span>
    }
    <SideView load={load}/>
    <div class="weight" class.over={load.weight > @limit}>
      <p><strong>{figures.kg(load.weight)}</strong>" of {figures.kg(@limit)}"</p>
      <progress
        aria-label="Weight on trailer {load.number}"
        value={F64(load.weight)}
        max={F64(@limit)}
      ></progress>
    </div>
    <div class="layers" style.--across="{min(load.trailer.across, 4)}">
      for slot in slots.of_load(load) key slot {
        match slot {
          :in_layer(place) => <div class="layer">
            <span class="layer-number" aria-hidden="true">"{place.layer}"</span>
            <SlotList slot={slot} board={board} aim={aim}/>
          </div>
          :on_top(_) if load.layers.is_empty() => <div class="layer">
            <SlotList slot={slot} board={board} aim={aim} hint="Drag a piece here."/>
          </div>
          :on_top(_) => <SlotList slot={slot} board={board} aim={aim} hint="New top layer"/>
          else => <SlotList slot={slot} board={board} aim={aim} hint="New bottom layer"/>
        }
      }
    </div>
    <FaultList trailer={load.number}/>
  </section>
}

// At the window's edge, the board would scroll a long Unloaded list to its end before the page. So
// while a piece is pressed, board.css stops the list from scrolling. That would put it back at its
// top, so its rows are drawn higher by as much as it was `scrolled`.
view UnloadedPanel(board: sortable.board<ChipFacts, Text>, aim: aiming.aim) {
  var scrolled = 0.0
  live hint = if desk.job.pieces.is_empty() {
    "List some pieces first."
  } else {
    "Every piece is on a trailer."
  }

  <section
    class="panel"
    id="unloaded"
    class.held-still={aim.list is not none}
    style.--scrolled="{@scrolled}px"
  >
    <header>
      <h2>"Unloaded"</h2>
      <span class="muted">{figures.kg(desk.unloaded_weight)}</span>
    </header>
    <SlotList slot={:unloaded} board={board} aim={aim} hint={@hint} on.scroll={@scrolled = value}/>
  </section>
}

// The pieces in one slot, which may be a layer, a place for a new one, or Unloaded. `hint` shows
// while there are none.
view SlotList(
  slot: Slot,
  board: sortable.board<ChipFacts, Text>,
  aim: aiming.aim,
  on.scroll: F64,
  hint: Str = "",
) {
  index = @all_slots.find(slot) else return

  <div
    class="slot"
    class.aimed-at={aim.list == index}
    style.min-height="{aim.least_height(index)}px"
    data-list={index}
  >
    <sortable.Column
      board={board}
      index={index}
      label={slot.label()}
      on.scroll={on.scroll(event.top)}
    >
      view row(facts) { <Chip facts={facts}/> }
    </sortable.Column>
    <span class="hint">{hint}</span>
  </div>
}
