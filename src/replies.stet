// The text of each reply. One with several lines begins with how many follow.
import ./closures { State }

pub const bad_syntax = "ERR syntax\n"

pub fn closure_list(state: State) -> Text {
  var text = "OK {state.closures.size()} version={state.version}\n"
  for row in state.closures.all() {
    text.add("CLOSED {row.key()} since={row.value().since} {row.value().by}\n")
  }

  text
}
