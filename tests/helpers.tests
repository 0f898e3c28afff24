// What tests of several subjects need.
import recovery { Diagnostic, Recovery }

// Generated values of this are few enough that many tie.
pub type Little = Size where it <= 2

// A recovery with these measures, for a test that doesn't look at its complaint.
pub fn recovery_of(distance: Size, false_errors: Size, kept: Size, lost: Size) -> Recovery {
  Recovery {
    complaint: Diagnostic { at: 0 },
    distance,
    false_errors,
    kept_nodes: kept,
    lost_nodes: lost,
  }
}
