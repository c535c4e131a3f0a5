// The first example in README.md, as a newcomer would type it.
import server/scenarios { move_clock }
import ../main { with_server }
import ./clients { send }

with scenarios

const readme: [u8] = embed "../../README.md"

// The lines of the example that are sent or received.
fn transcript() -> List<Text> {
  text = readme.utf8() else panic("README.md isn't text")
  after_start = text.cut_text("In another terminal").1 else panic("the example has moved")
  after_start.cut_text("\n## ").0
    .lines()
    .filter_map(line => line.strip_prefix("    ").map(rest => "{rest}"))
}

fn without_spare(line: Str) -> Text {
  line.words().map(word => if word.starts_with("spare=") { "spare=…" } else { "{word}" }).join(" ")
}

test "the first example in README.md runs as it's shown, on any day" {
  days_later = each(0, 200, 20_000)
  with_server(tokens: "ann:only-for-this-example", () => {
    move_clock(24h * days_later)
    var shown = List<Text>(), heard = List<Text>()
    for line in transcript() {
      match line.cut_text("> ") {
        (connection, some(request)) => heard += send(connection, request).lines().map(without_spare)
        else => shown.push(line)
      }
    }

    expect heard == shown and shown.has("STALE version=1")
  })
}
