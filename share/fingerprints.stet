// A page sends a fingerprint to say what someone saw, where that may be too large to send back.
import codec
import json { Json }
import sha256

// Always 64 characters, which change if any part of the value does.
pub fn fingerprint<T: Json>(value: T) -> Text { codec.hex(sha256.sha256(json.encode(value))) }
