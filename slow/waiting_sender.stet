// The script in test/, with a stream of more than 4 GiB. Run it by
// `stet run slow/waiting_sender.stet`.
import ../test/waiting_sender as cases

fn main() { cases.run_all(stream_size: 4 << 30) }
