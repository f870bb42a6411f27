// A program that condenses messages has to be able to put the results in records of its own.

import bytes { Bytes }
import codec
import drain { Miner, Parameters, Template }
import json { Json }
import ./helpers { digits }

data Record { template: Template, parameters: Parameters }

Record is Json
Record is Bytes

const message: Str = " <*> took\t12 ms\n"

fn record() -> Record {
  var miner = Miner.new(digits())
  _ = miner.add("<*> took 3 s")
  mined = miner.add(message)
  Record { template: mined.template, parameters: mined.parameters }
}

test "a message comes back from a record that was saved" {
  from_json = json.decode<Record>(json.encode(record()))
  from_bytes = bytes.try_decode<Record>(bytes.encode(record())) else panic("it was just encoded")
  loaded = each(from_json, from_bytes)
  expect loaded == record()
  expect loaded.template.fill(loaded.parameters) == message
}

// To condense a stream, a caller stores each template once, and the parameters for every message.
test "a template and its parameters can be saved apart" {
  Record { template, parameters } = record()
  loaded = json.decode<Template>(json.encode(template))
  expect loaded.fill(json.decode<Parameters>(json.encode(parameters))) == message
  expect bytes.try_decode<Template>(bytes.encode(template)) == template
  expect bytes.try_decode<Parameters>(bytes.encode(parameters)) == parameters
}

const saved_json: Str = `
  {
    "template": {
      "cluster_id": 1,
      "version": 2,
      "tokens": [{"word": "<*>"}, {"word": "took"}, {"slot": "marked"}, {"slot": "learned"}]
    },
    "parameters": {"values": ["12", "ms"], "spacing": [[0, " "], [2, "\t"], [4, "\n"]]}
  }
  `

const saved_hex: Text = "827c6641c3822d617c786600412002410904410a62423132426d7383b838afae"
  + "e6e864c16583433c2a3ec1658344746f6f6bc1e437c05982c1e437c0d1c80102"

// A round trip would still pass if a format changed, and left callers' old records unreadable.
test "a message comes back from a record that an earlier version saved" {
  saved_bytes = codec.from_hex(saved_hex) else panic("it's written in hex")
  from_bytes = bytes.try_decode<Record>(saved_bytes) else panic("the layout has changed")
  loaded = each(json.decode<Record>(saved_json), from_bytes)
  expect loaded == record()
  expect loaded.template.fill(loaded.parameters) == message
}
