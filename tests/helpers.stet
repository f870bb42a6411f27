// The helpers that the tests share with test/large.stet, which can't import a .tests file. The rest
// are in helpers.tests, and a test's `import ./helpers` reaches both.

import drain { LoadError, Loaded, Miner, Settings }

pub type Format = json | bytes

pub fn save(miner: Miner, format: Format) -> List<u8> {
  match format {
    :json => miner.save_json().into_bytes()
    :bytes => miner.save_bytes()
  }
}

pub fn load(saved: [u8], format: Format, take settings: Settings) -> Loaded fails LoadError {
  match format {
    :json => Miner.load_json(saved, settings)
    :bytes => Miner.load_bytes(saved, settings)
  }
}

pub fn reloaded(miner: Miner, format: Format, take settings: Settings) -> Loaded fails LoadError {
  load(save(miner, format), format, settings)
}

pub fn digits() -> Settings { Settings { is_variable: drain.has_digit } }

// "AAA", "AAB" and so on. A name has no digit, so that it can have a branch.
pub fn shop_name(number: Int) -> Text {
  [number / 676, number / 26 % 26, number % 26].map(letter => "{Char(u8('A' + letter))}").join("")
}
