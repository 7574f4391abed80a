// The script in test/, with a stream of more than 4 GiB. Run it by
// `stet run slow/early_bytes.stet`.
import ../test/early_bytes as cases

fn main() { cases.run_all(stream_size: 5 << 30) }
