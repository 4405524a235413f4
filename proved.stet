// This file is only here for its proofs, and the package's users can't import it.

import ./flash { Address, Flash }
import ./readlevels { Reader }

// No answer from the flash makes a recovery panic or go on forever. These claims aren't on
// `recover` itself, since there they would also be about each caller's own provider.
pub fn recover_from_any_flash(edit reader: Reader, address: Address, age_days: u32, budget: Size)
    uses Flash {
  claim never panics
  claim terminates

  _ = reader.recover(address, age_days, budget) catch _ {}
}
