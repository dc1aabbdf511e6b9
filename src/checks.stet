// The checks of a field and of a quota, which many routes share.
import error

// Fails with a 400 that names `field`, unless `is_valid`.
pub fn check_that(is_valid: Bool, field: Literal, message: Literal) {
  _ = error.check_field(field, if is_valid { some(true) } else { none }, message)
}

// Fails with 409 if a family has more rows than `quota`. Count them after the write, which is then
// rolled back.
pub fn check_quota(count: Int, quota: Int, what: Literal) {
  if count > quota {
    fail error.conflict("a family may have {quota} {what}", code: "over_quota")
  }
}
