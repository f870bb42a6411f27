// Reads messages from standard input, one to a line, and prints their templates, commonest first.

import drain { Miner, Settings }
import io

fn main() {
  var miner = Miner.new(Settings { is_variable: drain.has_digit })
  io.each_stdin_line(f: line => {
    message = line.utf8() else fail NotText { line_number: miner.messages_seen + 1 }
    _ = miner.add(message)
  })

  for cluster in miner.clusters().sorted_by(cluster => -cluster.count) {
    Console.print("{"{cluster.count}".pad_start(8)}  {cluster.template}")
  }

  if miner.evicted_clusters > 0 {
    Console.print("{"{miner.evicted_messages}".pad_start(8)}  (in evicted clusters)")
  }
}

data NotText { line_number: Int }

NotText is Shown {
  fn text(self) -> LogLine { "line {@line_number} isn't UTF-8" }
}
