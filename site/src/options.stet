// The player's choices, which are kept from one visit to the next.
import json { Json }
import storage

data Options { is_slow: Bool = false, has_sound: Bool = true }
Options is Json

live saved = storage.slot("options", Options {})

pub live is_slow = @saved.value.is_slow
pub live has_sound = @saved.value.has_sound

pub fn set_sound(is_on: Bool) { @saved.change(it => it.has_sound = is_on) }

pub fn set_slow(is_on: Bool) { @saved.change(it => it.is_slow = is_on) }
