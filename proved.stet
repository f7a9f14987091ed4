// Has the prover check the rules that need stand-ins for a caller. The package's users can't import
// these files. The others in proofs/ are parts of rollout.stet, because they look inside a rollout.
import ./proofs/failed_lookup
import ./proofs/gate_life

must be proved
