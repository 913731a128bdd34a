// The player's choices, which are kept from one visit to the next.
import json { Json }
import storage

data Options { is_slow: Bool = false }
Options is Json

live saved = storage.slot("options", Options {})

pub live is_slow = @saved.value.is_slow

pub fn set_slow(is_on: Bool) { @saved.change(it => it.is_slow = is_on) }
