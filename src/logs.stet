// Collects what a batch or a reader prints, to be saved as a log.

// One that's stuck in a loop can print until its time is up, so only the end of its output is kept.
const kept_output_bytes = 16 << 20

pub fn add(edit log: List<u8>, bytes: [u8]) {
  log.extend(bytes)
  if log.size > 2 * kept_output_bytes {
    log = concat(["[earlier output was left out]\n", log.last_items(kept_output_bytes)])
  }
}
