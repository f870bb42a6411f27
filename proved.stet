// Laws about several calls. This file is only here for its proofs, and users can't import it.

import ./drain { Mined, Miner }

// A message comes back exactly, whatever the miner had seen before and whatever it sees later.
pub fn add_then_carry_on(edit miner: Miner, message: Str, later_messages: [Text]) -> Mined {
  claim result.template.fill(result.parameters) == message

  mined = miner.add(message)
  for later in later_messages { _ = miner.add(later) }
  mined
}
