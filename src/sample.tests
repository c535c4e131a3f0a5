// The sample map, which most tests use.
import json
import ./map_file { MapFile }
import ./terminal { Terminal }

pub const map_json: [u8] = embed "../maps/sample.json"

pub fn airport() -> Terminal { json.decode_strict<MapFile>(map_json).to_terminal() }
