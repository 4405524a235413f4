// This file is only here for its proofs, and the package's users can't import it.

import ./flash { Address, Flash, Threshold }
import ./readlevels { Reader }
import ./rescue { Page, Rescue, times_listed }

// No answer from the flash makes a recovery panic or go on forever. These claims aren't on
// `recover` itself, since there they would also be about each caller's own provider.
pub fn recover_from_any_flash(edit reader: Reader, address: Address, age_days: u32, budget: Size)
    uses Flash {
  claim never panics
  claim terminates

  _ = reader.recover(address, age_days, budget) catch _ {}
}

// What a caller can do between the start of a rescue and its end. `remember` stands for any other
// use of the reader.
pub type Call = run(Size) | try_blank_pages | remember(u32, Threshold)

// These hold over a whole rescue, whatever calls it's made of and whatever the flash answers.
pub fn rescue_by_any_calls(edit reader: Reader, pages: [Page], budget: Size, calls: [Call])
    uses Flash {
  claim before Flash.read(address, _, _) { times_listed(pages, address) > 0 }
  claim before Flash.read(address, threshold, _) { not Flash.read(address, threshold) called }
  claim every address: Address { Flash.read(address).calls.size <= budget }
  claim never panics
  claim terminates

  var job = Rescue(pages, budget) catch _ { return }
  spec start = job
  for call in calls {
    invariant job.accounts_for_reads(start)

    match call {
      :run(allowance) => _ = job.run(edit reader, allowance)
      :try_blank_pages => job.try_blank_pages()
      :remember(age_days, threshold) => reader.memory.remember(age_days, threshold)
    }
  }
}
