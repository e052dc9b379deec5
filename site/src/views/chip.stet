// One piece, as it's shown in a layer.
import icons { Icon }
import ../rules/figures
import ../rules/flags { Flag }
import ../rules/steel { Piece }
import ../state/advice
import ../state/screen

pub data ChipFacts { index: Size, piece: Piece, flags: List<Flag> }

pub view Chip(facts: ChipFacts) {
  piece = facts.piece

  <div
    class="piece"
    class.pointed-at={advice.pointed_at.has(facts.index)}
    data-flag={facts.flags.first()}
    on.dblclick={screen.edit_piece(piece.mark)}
  >
    <div class="name">
      <span class="lift">"{facts.index + 1}"</span>" "<strong>{piece.mark}</strong>
    </div>
    <div class="sizes">
      <span>{figures.meters(piece.length)}</span>" "<span>{figures.kg(piece.weight)}</span>
    </div>
    for flag in facts.flags { <FlagLabel flag={flag}/> }
  </div>
}

pub view FlagLabel(flag: Flag) {
  <span class="flag" data-flag={flag} data-tip={flag.meaning}>
    match flag {
      :too_long => <Icon name={icons.ruler}/>
      :long_on_short => <Icon name={icons.triangle_alert}/>
      :buried => <Icon name={icons.layers}/>
      :set_down => <Icon name={icons.arrow_down_to_line}/>
    }
    {flag.label}
  </span>
}

// A flag's tooltip needs a mouse, so a screen that has flags also draws this.
pub view FlagKey() {
  <dl class="flag-key" aria-label="What the flags mean">
    for flag in Flag.all {
      <div><dt><FlagLabel flag={flag}/></dt><dd>{flag.meaning}</dd></div>
    }
  </dl>
}
