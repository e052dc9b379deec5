// What a form's field holds. It follows what's saved until someone changes it, so that saving a
// form never puts back a value that another tab has corrected meanwhile.
pub helper field<T: Copy + Owned>(saved: T) {
  var entered: T? = none
  pub live value: T = @entered else saved

  pub fn set(next: T) { @entered = next }
}
