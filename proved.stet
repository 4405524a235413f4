// This file is only here for its proofs, and the package's users can't import it.

import ./flash { Address, Flash, Threshold }
import ./readlevels { Reader }
import ./rescue { Page, Rescue, times_listed }

// No answer from the flash makes a recovery panic or go on forever. These claims aren't on
// `recover` itself, since there they would also be about each caller's own provider.
pub fn recover_from_any_flash(edit reader: Reader, address: Address, age_days: u32, budget: Size)
    uses Flash {
  claim never panics
  claim terminates

  _ = reader.recover(address, age_days, budget) catch _ {}
}

// What a caller can do between the start of a rescue and its end. `remember` stands for any other
// use of the reader.
pub type Call = run(Size) | add_pages(List<Page>) | try_blank_pages | remember(u32, Threshold)

// These hold over a whole rescue, whatever calls it's made of and whatever the flash answers.
pub fn rescue_by_any_calls(edit reader: Reader, pages: [Page], budget: Size, calls: [Call])
    uses Flash {
  claim before Flash.read(address, _, _) { is_asked_for(address, pages, calls) }
  claim before Flash.read(address, threshold, _) { not Flash.read(address, threshold) called }
  claim every address: Address { Flash.read(address).calls.size <= budget }
  claim never panics
  claim terminates

  var job = Rescue(pages, budget) catch _ { return }
  for call in calls {
    invariant job.whole_budget() == budget
    invariant every address: Address {
      Flash.read(address).calls.size + job.reads_left(address)
        == if job.is_listed(address) { budget } else { 0 }
    }

    invariant every address: Address {
      not job.is_listed(address) or is_asked_for(address, pages, calls)
    }

    invariant every address: Address {
      every threshold: Threshold {
        if Flash.read(address, threshold) called {
          job.is_listed(address) and not job.may_read(address, threshold)
        }
      }
    }

    match call {
      :run(allowance) => _ = job.run(edit reader, allowance)
      :add_pages(batch) => job.add_pages(batch) catch _ {}
      :try_blank_pages => job.try_blank_pages()
      :remember(age_days, threshold) => reader.memory.remember(age_days, threshold)
    }
  }
}

// Whether a page is in the starting list or in some batch.
spec fn is_asked_for(address: Address, pages: [Page], calls: [Call]) -> Bool {
  times_listed(pages, address) > 0 or any call in calls {
    call is :add_pages(batch) and times_listed(batch, address) > 0
  }
}
