// The sample map, which most tests use.
import json
import ./conditions { Conditions }
import ./map_file { MapFile }
import ./terminal { Terminal }
import ./trip { Needs, Trip }

pub const map_json: [u8] = embed "../maps/sample.json"

pub fn airport() -> Terminal { json.decode_strict<MapFile>(map_json).to_terminal() }

// The trip boards an hour after the epoch.
pub fn trip_to(gate: Str, kiosk: Str, needs: Needs = Needs {}) -> Trip {
  map = airport()
  Trip {
    start: map.kiosks.get(kiosk) else panic("no such kiosk"),
    gate: map.gates.get(gate) else panic("no such gate"),
    boarding: Moment.epoch() + 1h,
    needs,
  }
}

pub fn closing(ids: [Text]) -> Conditions {
  map = airport()
  Conditions { closed: Frozen.of(Set.of(ids.map(id => map.serials[id]))) }
}
