// A picture of a loaded trailer from the side, with each beam's length to scale.
import ../drawing/elevation { center, deck }
import ../rules/loads { Load }
import ../state/desk

pub view SideView(load: Load, shows_flags: Bool = true) {
  live drawn = elevation.lay_out(load, desk.job.pieces)
  live front = center - @drawn.deck_width / 2.0
  live back = center + @drawn.deck_width / 2.0

  <svg
    class="side-view"
    viewBox="0 0 320 100"
    role="img"
    aria-label="Trailer {load.number} from the side"
  >
    <path class="road" d="M0 99H320"/>
    <g transform="translate({@front - 52.0} 0)">
      <path class="frame" d="M4 82H84V88H4Z"/>
      <path class="cab" d="M2 86V66L8 47Q9 44 13 44H38Q41 44 41 47V86Z"/>
      <path class="glass" d="M7 65L12 49H26V65Z"/>
      <path class="frame" d="M43 82V38H46V82Z"/>
      <Wheel x={18.0}/>
      <Wheel x={68.0}/>
    </g>
    <rect class="frame" x={@front} y={deck} width={@drawn.deck_width} height="6" rx="1"/>
    for from_back in [18, 37, 56] {
      if @back - F64(from_back) > @front + 32.0 { <Wheel x={@back - F64(from_back)}/> }
    }
    for i, box in @drawn.timbers key i {
      <rect class="timber" x={box.x} y={box.y} width={box.width} height={box.height}/>
    }
    for (index, box) in @drawn.beams key index {
      <rect
        class="beam"
        data-flag={if shows_flags { desk.piece_flags[index].first() } else { none }}
        x={box.x}
        y={box.y}
        width={box.width}
        height={box.height}
      />
    }
  </svg>
}

view Wheel(x: F64) {
  <circle class="wheel" cx={x} cy="90" r="6"/>
}
