// No damage to either kind of file makes the program hang or panic.
import tasks
import ./counters
import ./gate
import ./main { example_counters, example_metrics }
import ./metrics

const declaring_metrics = """
  share errors of requests
  amount latency_ms per errors spread 1.5
  m = baseline.latency_ms / baseline.errors + canary.errors within 0 to 1
  """

// Changes one byte, or cuts the text off there.
fn damaged(original: [u8], position: u16, new_byte: u8?) -> Text {
  var bytes = copy original
  index = Int(position) % bytes.size
  if new_byte is some(byte) { bytes[index] = byte } else { bytes.truncate(index) }
  bytes.utf8_lossy()
}

fn count_findings(metrics_text: Str, export_text: Str) -> Int {
  gate.review(metrics.parse(metrics_text), counters.parse(export_text), 95.0).size catch _ { 0 }
}

test "damaged input neither hangs nor panics" (position: u16, new_byte: u8?) {
  _ = tasks.isolated(limits: tasks.Limits { cpu: :total(5s), memory: 1 << 28 }, () => {
    count_findings(damaged(example_metrics, position, new_byte), example_counters.utf8_lossy())
      + count_findings(example_metrics.utf8_lossy(), damaged(example_counters, position, new_byte))
  })
}

test "damaged declarations, or damaged counters under them, neither hang nor panic" (
  position: u16,
  new_byte: u8?,
) {
  _ = tasks.isolated(limits: tasks.Limits { cpu: :total(5s), memory: 1 << 28 }, () => {
    count_findings(damaged(declaring_metrics, position, new_byte), example_counters.utf8_lossy())
      + count_findings(declaring_metrics, damaged(example_counters, position, new_byte))
  })
}
