// A program that condenses messages has to be able to put the results in records of its own.

import bytes { Bytes }
import drain { Miner, Parameters, Settings, Template }
import json { Json }

data Record { template: Template, parameters: Parameters }

Record is Json
Record is Bytes

const message: Str = " <*> took\t12 ms\n"

fn record() -> Record {
  var miner = Miner.new(Settings { is_variable: drain.has_digit })
  _ = miner.add("<*> took 3 s")
  mined = miner.add(message)
  Record { template: mined.template, parameters: mined.parameters }
}

test "a message comes back from a record that was saved" {
  from_json = json.decode<Record>(json.encode(record()))
  from_bytes = bytes.try_decode<Record>(bytes.encode(record())) else panic("it was just encoded")
  loaded = each(from_json, from_bytes)
  expect loaded == record()
  expect loaded.template.fill(loaded.parameters) == message
}
