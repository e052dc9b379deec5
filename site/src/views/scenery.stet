// The parts of the site that aren't the job's steel.
import ../drawing/pose { Hook }
import ../drawing/yard { deck_y, ground_x }

// The land runs on past the drawing's edges, to fill a frame that's wider than it.
pub view Backdrop() {
  <g class="far">
    <path d="M-900 325V300H60L130 232Q640 276 1150 232L1220 300H2100V325Z"/>
    <path class="tiers" d="M108 256Q640 296 1172 256M86 280Q640 314 1194 280"/>
    for x in [215, 480, 745] {
      <path d="M{x - 2} 270V178H{x - 20}V156H{x + 20}V178H{x + 2}V270Z"/>
    }
  </g>
  <rect class="land" x="-900" y="322" width="3000" height="400"/>
  <path class="patch" d="M{ground_x - 106.0} 333h212l10 98h-232Z"/>
  <rect class="footing" x="790" y="412" width="398" height="9" rx="2"/>
}

pub view Crane(hook: Hook) {
  <g class="crane">
    <path class="lattice" d="M66 412V48{"l20 13l-20 13".repeat(14)}M86 412V48"/>
    <path class="lattice" d="M8 48H1190L1182 32H86{"l8 16l8-16".repeat(68)}M66 48L76 6L86 48"/>
    <path class="cable" d="M14 48L76 6L520 32"/>
    <rect class="dark-part" x="10" y="48" width="30" height="26" rx="2"/>
    <path class="cab" d="M86 50h26l6 14v14H86Z"/>
    <path class="glass" d="M98 54h11l5 11H98Z"/>
    <rect class="footing" x="50" y="410" width="52" height="14" rx="2"/>
    <g id="hook" transform="translate({hook.x} 0)">
      <rect class="dark-part" x="-13" y="47" width="26" height="8" rx="2"/>
      <path class="cable" d="M-3 55V{hook.y - 26.0}M3 55V{hook.y - 26.0}M0 {hook.y - 18.0}v12"/>
      <path class="cab" d="M-7 {hook.y - 30.0}h14l-3 13h-8Z"/>
    </g>
  </g>
}

pub view TrailerBack(x: F64, width: F64) {
  half = width / 2.0

  <g transform="translate({x} {deck_y})">
    <ellipse class="shadow" cy="59" rx={half + 8.0} ry="6"/>
    <rect class="dark-part" x={-half + 12.0} y="36" width={width - 24.0} height="6"/>
    for left in [-half + 2.0, -half + 16.0, half - 29.0, half - 15.0] key left.to_fixed(0) {
      <rect class="tire" x={left} y="18" width="13" height="42" rx="4"/>
    }
    <rect class="dark-part" x={-half} width={width} height="20" rx="2"/>
    <rect class="cab" x={-half + 22.0} y="7" width={width - 44.0} height="5"/>
    for left in [-half + 5.0, half - 17.0] key left.to_fixed(0) {
      <rect class="lamp" x={left} y="6" width="12" height="7" rx="2"/>
    }
  </g>
}
