// The laws that relate several functions, with a file for each subject. They're only here for their
// proofs, and a release proves all that this file imports.
import ./laws/checks
import ./laws/joins
import ./laws/nodes
import ./laws/order
import ./laws/planting
import ./laws/positions
import ./laws/scores
import ./laws/verdicts
