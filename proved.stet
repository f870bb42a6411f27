// Laws about several calls. This file is only here for its proofs, and users can't import it.

import ./drain { Miner }

// A message comes back exactly, whatever the miner had seen before and whatever it sees later.
pub fn recover_later(edit miner: Miner, message: Str, later_messages: [Text]) -> Text {
  claim succeeds and result == message

  mined = miner.add(message)
  for later in later_messages { _ = miner.add(later) }
  mined.template.fill(mined.parameters)
}
