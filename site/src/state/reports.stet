// The message that follows either kind of loading.
import widgets/toasts
import ../rules/fleet { SpecialOrder }
import ../rules/obstacles { Obstacle }
import ../rules/wording
import ./desk

pub fn show_loading(summary: Str, orders: [SpecialOrder], renumbered: [Int] = []) {
  var report: Text = summary
  if not orders.is_empty() { report += " {wording.of_special_orders(orders)}" }
  if not renumbered.is_empty() { report += " {wording.of_renumbered(renumbered)}" }
  left = desk.unloaded.size
  if left > 0 {
    report += " None of the job's trailers can carry {left.with_noun("piece", "pieces")}."
  }

  // Nothing else says which trailers to order specially or which sheets to reprint, so those stay
  // until they're dismissed.
  duration = if orders.is_empty() and renumbered.is_empty() { 5s } else { 0s }
  toasts.show(report, kind: if left > 0 { :warning } else { :success }, duration: duration)
}

pub fn show_obstacle(obstacle: Obstacle) {
  report = wording.of_obstacle(obstacle, desk.job)
  if obstacle is :all_loaded | :none_can_be_carried { return show_loading(report, []) }

  // This names something to mend, so it stays until it's dismissed.
  toasts.show(report, kind: :warning, duration: 0s)
}
