// The warnings about one trailer's load.
import icons { Icon }
import ../rules/wording
import ../state/desk

pub view FaultList(trailer: Int) {
  live faults = desk.found_faults.filter(fault => fault.trailer(desk.job) == trailer)

  if not @faults.is_empty() {
    <ul class="faults">
      for fault in @faults key fault {
        <li data-flag={if fault is :long_on_short(_, _) { "long_on_short" } else { "over_limit" }}>
          <Icon name={icons.triangle_alert}/>{wording.of_fault(fault, desk.job)}
        </li>
      }
    </ul>
  }
}
